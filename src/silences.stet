// Finds the long times without a crossing, in which the counter may not have been counting.
import ./doorway { Crossing }
import ./head_count { Level }
import ./spans { Span, in_time_order }

// A prayer room is used every day.
const longest_likely_silence = 24h

// The limit is spelled out here, so that a slip in the constant can't change it too.
pub spec fn are_the_silences(found: [Span], levels: [Level]) -> Bool {
  found == levels.map(level => level.span).filter(span => span.end - span.start > 24h)
}

// Every crossing ends a level, even one that was removed, and no turnback does.
pub fn find(levels: [Level]) -> List<Span> {
  claim are_the_silences(result, levels)

  levels.map(level => level.span).filter(span => span.length() > longest_likely_silence)
}

// Any part of the log that lasts over a day, with nobody seen to cross, is within a warning.
pub proof fn none_passes_for_quiet(
  found: [Span],
  levels: [Level],
  period: Span,
  crossings: [Crossing],
  unseen: Span,
) {
  require in_time_order(crossings) and head_count.run_between_crossings(levels, period, crossings)
  require are_the_silences(found, levels)
  require period.start <= unseen.start and unseen.end <= period.end and unseen.length() > 24h
  require every seen in crossings { not (unseen.start < seen.at < unseen.end) }
  claim any span in found { span.start <= unseen.start and unseen.end <= span.end }

  k = crossings.find_where(seen => unseen.start < seen.at) else crossings.size
  prove levels[k].span.start <= unseen.start and unseen.end <= levels[k].span.end
  prove found.has(levels[k].span)
}
