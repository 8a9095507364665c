// Decides whether a gathering is trusted. It is, unless one of six reasons applies.
//
// Two of the reasons look at the gathering's *whole*, which is the gathering that `--min-people 2`
// would give around it. Say that four people leave while the counter is off, and ten more come
// three hours later. The four are still in the count, so the peak of 14 is false. With
// `--min-people 5` the gathering begins after that lull, but its whole includes it.
part of survey

// Why a gathering is too uncertain to be used as evidence.
pub table Reason   | description: Str {
  not_empty_before | "not known empty before"
  not_empty_after  | "not known empty after"
  long_lull        | "no crossing for over an hour"
  blocked_doorway  | "doorway blocked"
  busy_stretch     | "over 500 crossings between empty times"
  much_corrected   | "10 or more crossings added or removed"
}

// If the counter loses power, a crowd seems to stay until it's back.
const longest_likely_lull = 1h

// A blockage this close to a gathering may have hidden its people as they came or left.
const blockage_reach = 10m

// Missed crossings pile up until the room is next empty, even if they cancel out by then.
const most_trusted_crossings = 500

// Returns the first reason that applies, or none if the gathering is trusted.
pub fn Survey.reason_to_distrust(self, gathering: Gathering) -> Reason? {
  // A gathering is trusted exactly when none of the six reasons applies, or else has the first.
  claim if @gatherings.has(gathering) { @is_the_first_reason(result, gathering) }

  whole = @whole_around(gathering)
  Span { start, end } = gathering.span
  if not (@empty.first() is some(first) and first.end <= start) { return :not_empty_before }
  if not (@empty.last() is some(last) and end <= last.start) { return :not_empty_after }
  if whole.longest_lull > longest_likely_lull { return :long_lull }
  if @doorway.is_blocked_between(
    whole.span.start - blockage_reach,
    whole.span.end + blockage_reach,
  ) {
    return :blocked_doorway
  }

  stretch = @stretch_at(start)
  if stretch.crossings() > most_trusted_crossings { return :busy_stretch }
  if heavy_corrections.is_heavy(stretch) { :much_corrected } else { none }
}

// Several wholes can share a moment, so this goes by levels and not by time.
fn Survey.whole_around(self, gathering: Gathering) -> read Gathering {
  claim if @gatherings.has(gathering) { @wholes.has(result) and gathering.is_part_of(result) }

  @wholes[@wholes.partition_point(whole => whole.end_level <= gathering.first_level)]
}

fn Survey.stretch_at(self, at: Moment) -> read Traffic {
  claim result.crossings() == stretches.crossings_around(at, @doorway.crossings, @empty)
  claim result.corrected == stretches.corrected_around(at, @corrections, @empty)

  @stretches[@empty.partition_point(span => span.end <= at)]
}

pub fn Survey.trusted(self) -> List<Gathering> {
  claim result.sum(gathering => gathering.micros_above) == @trusted_micros()

  found = @gatherings.filter(gathering => @reason_to_distrust(gathering) is none)
  prove found.sum(gathering => gathering.micros_above) == @trusted_micros() by {
    prove every gathering in @gatherings {
      every k in gathering.first_level..gathering.end_level {
        @trusted_levels().get(k) == (@reason_to_distrust(gathering) is none)
      }
    } by {
      levels_share_their_gatherings_trust(self, gathering, @reason_to_distrust(gathering))
    }

    gatherings.grouping_keeps_time(
      @gatherings,
      @levels,
      @trusted_levels(),
      @room.capacity,
      min(@room.min_people, @room.capacity + 1),
      @gatherings.size,
    )
  }

  found
}

pub fn Survey.uncertain(self) -> List<Gathering> {
  @gatherings.filter(gathering => @reason_to_distrust(gathering) is not none)
}

// The rule as README.md gives it. It's kept apart from `reason_to_distrust`, and the limits are
// spelled out, so that one slip can't change both.
spec fn Survey.first_reason(self, gathering: Gathering, whole: Gathering) -> Reason? {
  Span { start, end } = gathering.span
  if not @empty.any(span => span.end <= start) { return :not_empty_before }
  if not @empty.any(span => end <= span.start) { return :not_empty_after }
  if whole.longest_lull > 1h { return :long_lull }
  if @is_near_blockage(whole.span) { return :blocked_doorway }
  if stretches.crossings_around(start, @doorway.crossings, @empty) > 500 { return :busy_stretch }
  if stretches.corrected_around(start, @corrections, @empty) >= 10 { return :much_corrected }
  none
}

spec fn Survey.is_near_blockage(self, span: Span) -> Bool {
  (@doorway.blocked_since() is some(since) and since - span.end <= 10m)
    or @doorway.blockages.any(near => near.start - span.end <= 10m and span.start - near.end <= 10m)
}

// `first_reason` takes the whole as given. This also says which one it has to be.
spec fn Survey.is_the_first_reason(self, reason: Reason?, gathering: Gathering) -> Bool {
  any whole in @wholes {
    gathering.is_part_of(whole) and reason == @first_reason(gathering, whole)
  }
}

// Nothing is offered as evidence if the beams couldn't see for a minute that overlaps it.
pub proof fn nothing_hidden_is_trusted(log: SensorLog, room: Room) {
  claim if Survey.of(log, room) is some(survey) {
    every gathering in survey.gatherings {
      every first, began in log.events {
        every last, ended in log.events {
          if doorway.is_obstructed(log.events, first, last)
              and began.at <= gathering.span.end
              and gathering.span.start <= ended.at {
            survey.reason_to_distrust(gathering) is not none
          }
        }
      }
    }
  }

  if Survey.of(log, room) is some(survey) {
    prove every gathering in survey.gatherings {
      survey.reason_to_distrust(gathering) is not none
        or not survey.is_near_blockage(gathering.span)
    }
  }
}

// Raising `--min-people` can't make an overflow trusted, or uncertain.
pub proof fn minimum_keeps_trusted_time(log: SensorLog, room: Room, other: Room) {
  require room.capacity == other.capacity and room.still_for == other.still_for
  require room.min_people >= 2 and other.min_people >= 2
  claim if Survey.of(log, room) is some(one) and Survey.of(log, other) is some(another) {
    if one.trusted() returns these and another.trusted() returns those {
      these.sum(gathering => gathering.micros_above)
        == those.sum(gathering => gathering.micros_above)
    }
  }

  if Survey.of(log, room) is some(one) and Survey.of(log, other) is some(another) {
    prove one.levels == another.levels
    prove every k in 0..one.levels.size { one.is_trusted_level(k) == another.is_trusted_level(k) }
    prove one.trusted_levels() == another.trusted_levels()
  }
}
