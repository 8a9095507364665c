// Puts the steps together: all that a log shows about the room.
import ./doorway { Doorway }
import ./gatherings { Caveat, Gathering }
import ./head_count { Correction, Level }
import ./heavy_corrections { HeavyCorrection }
import ./sensor_log { SensorLog }
import ./silences
import ./spans { Span, are_apart_and_in_order, follow_in_turn }
import ./still_crowds { StillCrowd }
import ./stillness { StillFor }
import ./stretches { Traffic }

part proofs/survey

pub type People = Int where it >= 1, "must be at least 1"
pub data Room { capacity: People, min_people: People, still_for: StillFor }

pub data Survey {
  room: Room,
  period: Span,
  doorway: Doorway,
  empty: List<Span>,
  stretches: List<Traffic>,
  while_empty: List<Traffic>,
  levels: List<Level>,
  corrections: List<Correction>,
  gatherings: List<Gathering>,
  // The gatherings with `min_people` lowered to 2, if it's above that.
  wholes: List<Gathering>,
  still_crowds: List<StillCrowd>,
  heavy_corrections: List<HeavyCorrection>,
  silences: List<Span>,
}

// Returns none if the log has no events.
pub fn Survey.of(log: SensorLog, room: Room) -> Survey? {
  claim (result is none) == log.events.is_empty()

  // The survey is of this room and all of this log, and turnbacks aren't among its crossings.
  claim if result is some(survey) {
    survey.room == room
      and survey.period.start == log.events[0].at
      and survey.period.end == log.events[log.events.size - 1].at
      and doorway.are_the_crossings(survey.doorway.crossings, log.events)
      and survey.doorway.blockages == doorway.blockages_in(log.events)
      and survey.doorway.blocked_since() == doorway.opening_time(log.events)
      and are_apart_and_in_order(survey.empty)
      and stillness.are_the_empty_times(
        survey.empty, log.events, survey.doorway.crossings, room.still_for,
      )
      and stretches.are_the_stretches(
        survey.stretches, survey.doorway.crossings, survey.corrections, survey.empty,
      )
      and stretches.is_the_traffic_while_empty(
        survey.while_empty, survey.doorway.crossings, survey.corrections, survey.empty,
      )
      and head_count.run_between_crossings(survey.levels, survey.period, survey.doorway.crossings)
  }

  // The head count is never negative, and is zero whenever the room is known to be empty.
  claim if result is some(survey) {
    every level in survey.levels {
      level.people >= 0 and every span in survey.empty {
        if level.span.start <= span.end and span.start <= level.span.end { level.people == 0 }
      }
    }
  }

  // Nothing else in the log can undo what a long, confirmed stillness showed.
  claim if result is some(survey) {
    stillness.cover_the_confirmed(
      survey.empty, log.events, survey.doorway.crossings, room.still_for,
    )
  }

  // No more is corrected than has to be, and every correction is listed.
  claim if result is some(survey) {
    (crossings, counts) = (survey.doorway.crossings, head_count.counts_in(survey.levels))
    head_count.corrects_sparingly(counts, crossings, survey.empty)
      and head_count.turns_none_around(counts, crossings)
      and head_count.are_the_corrections(survey.corrections, crossings, counts)
  }

  // The gatherings are those of the head count, and have all of its time above capacity.
  claim if result is some(survey) {
    gatherings.are_the_gatherings(survey.gatherings, survey.levels, room.capacity, room.min_people)
      and survey.gatherings.sum(gathering => gathering.micros_above)
        == gatherings.micros_over(survey.levels, room.capacity)
      and survey.links_its_levels()
      and follow_in_turn(survey.gatherings.map(gathering => gathering.span))
  }

  // The wholes are the gatherings for a minimum of at most two people.
  claim if result is some(survey) {
    gatherings.are_the_gatherings(
      survey.wholes,
      survey.levels,
      room.capacity,
      min(room.min_people, 2),
    ) and survey.points_to_its_spells()
  }

  // A gathering is trusted exactly when none of the six reasons applies, or else gives the first.
  claim if result is some(survey) {
    every gathering in survey.gatherings {
      survey.is_the_verdict(survey.caveat(gathering), gathering)
    }
  }

  // Nothing is offered as evidence if the beams couldn't see for a minute that overlaps it.
  claim if result is some(survey) {
    every gathering in survey.gatherings {
      every first, began in log.events {
        every last, ended in log.events {
          if doorway.is_obstructed(log.events, first, last)
              and began.at <= gathering.span.end
              and gathering.span.start <= ended.at {
            survey.caveat(gathering) is not none
          }
        }
      }
    }
  }

  // Each crowd that may have kept still is pointed out, and no other is.
  claim if result is some(survey) {
    still_crowds.are_the_still_crowds(survey.still_crowds, survey.stretches, survey.empty)
  }

  // So is each stretch or empty time with 10 or more crossings added or removed.
  claim if result is some(survey) {
    heavy_corrections.are_the_heavy_corrections(
      survey.heavy_corrections, survey.stretches, survey.while_empty,
    )
  }

  // So is each time of over 24 hours from one crossing, or the log's start, to the next or its end.
  claim if result is some(survey) { silences.are_the_silences(survey.silences, survey.levels) }

  // All that the trusted time depends on is found without `min_people`, or with it lowered to 2.
  claim if result is some(survey) {
    survey.is_sound()
      and survey.doorway == Doorway.of(log)
      and survey.empty == stillness.known_empty(log, survey.doorway.crossings, room.still_for)
      and survey.levels == head_count.levels(survey.period, survey.doorway.crossings, survey.empty)
      and survey.corrections == head_count.corrections(survey.doorway.crossings, survey.levels)
      and survey.wholes == gatherings.find(survey.levels, room.capacity, min(room.min_people, 2))
  }

  period = Span { start: (try log.events.first()).at, end: (try log.events.last()).at }
  door = Doorway.of(log)
  empty = stillness.known_empty(log, door.crossings, room.still_for)
  levels = head_count.levels(period, door.crossings, empty)
  corrections = head_count.corrections(door.crossings, levels)
  between = stretches.find(door.crossings, corrections, empty)
  while_empty = stretches.traffic_while_empty(door.crossings, corrections, empty)
  found = gatherings.find(levels, room.capacity, room.min_people)
  surveyed = Survey {
    room,
    period,
    doorway: door,
    empty,
    stretches: between,
    while_empty,
    levels,
    corrections,
    gatherings: found,
    wholes: gatherings.find(levels, room.capacity, min(room.min_people, 2)),
    still_crowds: still_crowds.find(between, empty),
    heavy_corrections: heavy_corrections.find(between, while_empty),
    silences: silences.find(levels),
  }

  prove surveyed.is_consistent()
  prove surveyed.is_sound()
  surveyed
}

// Raising `--min-people` can't make an overflow trusted, or uncertain.
pub proof fn minimum_keeps_trusted_time(log: SensorLog, room: Room, other: Room) {
  require room.capacity == other.capacity and room.still_for == other.still_for
  require room.min_people >= 2 and other.min_people >= 2
  claim if Survey.of(log, room) is some(one) and Survey.of(log, other) is some(another) {
    if one.trusted() returns these and another.trusted() returns those {
      these.sum(gathering => gathering.micros_above)
        == those.sum(gathering => gathering.micros_above)
    }
  }

  if Survey.of(log, room) is some(one) and Survey.of(log, other) is some(another) {
    prove one.levels == another.levels
    prove every k in 0..one.levels.size { one.is_trusted_level(k) == another.is_trusted_level(k) }
    prove one.trusted_levels() == another.trusted_levels()
  }
}

spec fn Survey.is_the_verdict(self, caveat: Caveat?, gathering: Gathering) -> Bool {
  any whole in @wholes {
    gathering.is_part_of(whole) and caveat == @first_reason(gathering, whole)
  }
}

// The limits are spelled out here, so that a slip in a constant can't change them too.
spec fn Survey.first_reason(self, gathering: Gathering, whole: Gathering) -> Caveat? {
  Span { start, end } = gathering.span
  if not @empty.any(span => span.end <= start) { return :not_empty_before }
  if not @empty.any(span => end <= span.start) { return :not_empty_after }
  if whole.longest_lull > 1h { return :long_lull }
  if @is_near_blockage(whole.span) { return :blocked_doorway }
  if stretches.crossings_around(start, @doorway.crossings, @empty) > 500 { return :busy_stretch }
  if stretches.corrected_around(start, @corrections, @empty) >= 10 { return :much_corrected }
  none
}

spec fn Survey.is_near_blockage(self, span: Span) -> Bool {
  (@doorway.blocked_since() is some(since) and since - span.end <= 10m)
    or @doorway.blockages.any(near => near.start - span.end <= 10m and span.start - near.end <= 10m)
}

pub spec fn Survey.links_its_levels(self) -> Bool {
  gatherings.point_to_their_levels(@gatherings, @levels, @room.capacity)
}

spec fn Survey.points_to_its_spells(self) -> Bool {
  gatherings.point_to_the_spells(@gatherings, @levels, min(@room.min_people, @room.capacity + 1))
    and gatherings.point_to_the_spells(@wholes, @levels, min(@room.min_people, 2))
}

spec fn Survey.is_consistent(self) -> Bool {
  are_apart_and_in_order(@empty)
    and follow_in_turn(@doorway.blockages)
    and stretches.are_the_stretches(@stretches, @doorway.crossings, @corrections, @empty)
}

// Returns none if the gathering can be trusted. People whose exits were missed stay in the count
// even while they're fewer than `--min-people`, so it's the whole around it that is judged.
pub fn Survey.caveat(self, gathering: Gathering) -> Caveat? {
  claim if @is_sound() and @gatherings.has(gathering) { @is_the_verdict(result, gathering) }

  whole = gathering.whole_among(@wholes)
  prove if @is_sound() and @gatherings.has(gathering) {
    gathering.is_part_of(whole) and @first_reason(gathering, whole) == @first_reason(whole, whole)
  } by {
    judged_as_its_whole(self, gathering, whole)
  }

  @judge(whole)
}

fn Survey.judge(self, gathering: Gathering) -> Caveat? {
  claim if @is_consistent() { result == @first_reason(gathering, gathering) }

  index = @empty.partition_point(span => span.end <= gathering.span.start)
  prove if @is_consistent() {
    @stretches[index].crossings()
        == stretches.crossings_around(gathering.span.start, @doorway.crossings, @empty)
      and @stretches[index].corrected
        == stretches.corrected_around(gathering.span.start, @corrections, @empty)
  }

  gathering.caveat(@empty, @doorway, @stretches[index])
}

pub fn Survey.trusted(self) -> List<Gathering> {
  claim if @is_sound() and @links_its_levels() {
    result.sum(gathering => gathering.micros_above) == @trusted_micros()
  }

  found = @gatherings.filter(gathering => @caveat(gathering) is none)
  prove if @is_sound() and @links_its_levels() {
    found.sum(gathering => gathering.micros_above) == @trusted_micros()
  } by {
    prove every gathering in @gatherings {
      every k in gathering.first_level..gathering.end_level {
        @trusted_levels().get(k) == (@caveat(gathering) is none)
      }
    } by {
      marked_as_judged(self, gathering, @caveat(gathering))
    }

    gatherings.grouping_keeps_time(
      @gatherings,
      @levels,
      @trusted_levels(),
      @room.capacity,
      min(@room.min_people, @room.capacity + 1),
      @gatherings.size,
    )
  }

  found
}

pub fn Survey.uncertain(self) -> List<Gathering> {
  @gatherings.filter(gathering => @caveat(gathering) is not none)
}
