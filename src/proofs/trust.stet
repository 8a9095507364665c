// Why `--min-people` can't change the trusted time above capacity: each level is trusted just when
// the whole that it's in would be, and the wholes are the same for every minimum from 2 up.
part of survey

// A spell with people inside lies to one side of each empty time.
proof fn spell_is_not_empty(found: Survey, first: Int, last: Int, span: Span) {
  require found.empty.has(span) and span.start <= span.end
  require 0 <= first <= last < found.levels.size
  require every k in first..=last { found.levels[k].people > 0 }
  claim span.end < found.levels[first].span.start or found.levels[last].span.end < span.start
  decreases last

  if first < last { spell_is_not_empty(found, first, last - 1, span) }
}

// A gathering is in the same stretch as its whole, so the other four reasons are the same for both.
proof fn has_the_reason_of_its_whole(found: Survey, gathering: Gathering, whole: Gathering) {
  require found.gatherings.has(gathering) and found.wholes.has(whole)
  require whole.first_level <= gathering.first_level < whole.end_level
  claim gathering.is_part_of(whole)
  claim found.first_reason(gathering, whole) == found.first_reason(whole, whole)

  prove whole.span.start <= gathering.span.start <= gathering.span.end <= whole.span.end
  prove every span in found.empty {
    span.end < whole.span.start or whole.span.end < span.start
  } by {
    spell_is_not_empty(found, whole.first_level, whole.end_level - 1, span)
  }

  prove stretches.crossings_around(gathering.span.start, found.doorway.crossings, found.empty)
    == stretches.crossings_around(whole.span.start, found.doorway.crossings, found.empty)
  prove stretches.corrected_around(gathering.span.start, found.corrections, found.empty)
    == stretches.corrected_around(whole.span.start, found.corrections, found.empty)
}

spec fn Survey.is_trusted_level(self, k: Int) -> Bool {
  any whole in @wholes {
    whole.first_level <= k < whole.end_level and @first_reason(whole, whole) is none
  }
}

spec fn Survey.trusted_levels(self) -> [Bool] {
  range_list(0, @levels.size).map(k => @is_trusted_level(k))
}

spec fn Survey.trusted_micros(self) -> Int {
  gatherings.micros_marked(@levels, @trusted_levels(), @room.capacity, @levels.size)
}

proof fn levels_share_their_gatherings_trust(found: Survey, gathering: Gathering, reason: Reason?) {
  require found.gatherings.has(gathering) and found.is_the_first_reason(reason, gathering)
  claim every k in gathering.first_level..gathering.end_level {
    found.trusted_levels().get(k) == (reason is none)
  }

  prove every whole in found.wholes {
    if gathering.is_part_of(whole) {
      found.first_reason(gathering, whole) == found.first_reason(whole, whole)
    }
  } by {
    has_the_reason_of_its_whole(found, gathering, whole)
  }
}
