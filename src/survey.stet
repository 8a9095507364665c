// Puts the steps together: all that a log shows about the room.
import ./doorway { Doorway }
import ./gatherings { Gathering }
import ./head_count { Correction, Level }
import ./heavy_corrections { HeavyCorrection }
import ./sensor_log { SensorLog }
import ./silences
import ./spans { Span, are_apart_and_in_order, follow_in_turn }
import ./still_crowds { StillCrowd }
import ./stillness { StillFor }
import ./stretches { Traffic }

part trust, proofs/trust

pub type People = Int where it >= 1, "must be at least 1"
pub data Room { capacity: People, min_people: People, still_for: StillFor }

pub type Survey {
  pub readonly room: Room,
  pub readonly period: Span,
  pub readonly doorway: Doorway,
  pub readonly empty: List<Span>,  // When the room is known to be empty.
  pub readonly levels: List<Level>,
  pub readonly corrections: List<Correction>,
  pub readonly gatherings: List<Gathering>,
  pub readonly still_crowds: List<StillCrowd>,
  pub readonly heavy_corrections: List<HeavyCorrection>,
  pub readonly silences: List<Span>,
  stretches: List<Traffic>,
  wholes: List<Gathering>,  // The gatherings for a minimum of at most two. trust.stet says why.
}
  // The empty times and the blockages are in order, so they can be searched.
  claim are_apart_and_in_order(@empty) and follow_in_turn(@doorway.blockages)

  // Each stretch has the totals of its own crossings and corrections.
  claim stretches.are_the_stretches(@stretches, @doorway.crossings, @corrections, @empty)

  // The levels run on without a gap.
  claim follow_in_turn(@levels.map(level => level.span))
    and every k in 1..@levels.size { @levels[k - 1].span.end == @levels[k].span.start }

  // The head count is never negative, and is zero whenever the room is known to be empty.
  claim every level in @levels {
    level.people >= 0 and every span in @empty {
      if level.span.start <= span.end and span.start <= level.span.end { level.people == 0 }
    }
  }

  // The gatherings are in order, and each has the time above capacity of its own levels.
  claim follow_in_turn(@gatherings.map(gathering => gathering.span))
  claim gatherings.have_the_right_time_above(@gatherings, @levels, @room.capacity)

  // The gatherings and the wholes each begin and end where the head count passes their minimum.
  claim gatherings.have_the_right_bounds(
    @gatherings,
    @levels,
    min(@room.min_people, @room.capacity + 1),
  )
  claim gatherings.have_the_right_bounds(@wholes, @levels, min(@room.min_people, 2))

// Returns none if the log has no events. The claims on Survey say how its parts fit together, and
// those here say that they're right for this log.
pub fn Survey.of(log: SensorLog, room: Room) -> Survey? {
  claim (result is none) == log.events.is_empty()

  // The survey is of this room and all of this log, and turnbacks aren't among its crossings.
  claim if result is some(survey) {
    survey.room == room
      and survey.period.start == log.events[0].at
      and survey.period.end == log.events[log.events.size - 1].at
      and doorway.are_the_crossings(survey.doorway.crossings, log.events)
      and survey.doorway.blockages == doorway.blockages_in(log.events)
      and survey.doorway.blocked_since() == doorway.opening_time(log.events)
      and stillness.are_the_empty_times(
        survey.empty, log.events, survey.doorway.crossings, room.still_for,
      )
      and head_count.run_between_crossings(survey.levels, survey.period, survey.doorway.crossings)
  }

  // Nothing else in the log can undo what a long, confirmed stillness showed.
  claim if result is some(survey) {
    stillness.cover_the_confirmed(
      survey.empty, log.events, survey.doorway.crossings, room.still_for,
    )
  }

  // No more is corrected than has to be, and every correction is listed.
  claim if result is some(survey) {
    (crossings, counts) = (survey.doorway.crossings, head_count.counts_in(survey.levels))
    head_count.corrects_sparingly(counts, crossings, survey.empty)
      and head_count.turns_none_around(counts, crossings)
      and head_count.are_the_corrections(survey.corrections, crossings, counts)
  }

  // The gatherings are those of the head count, and have all of its time above capacity.
  claim if result is some(survey) {
    gatherings.are_the_gatherings(survey.gatherings, survey.levels, room.capacity, room.min_people)
      and survey.gatherings.sum(gathering => gathering.micros_above)
        == gatherings.micros_over(survey.levels, room.capacity)
  }

  // The wholes are the gatherings for a minimum of at most two people.
  claim if result is some(survey) {
    gatherings.are_the_gatherings(
      survey.wholes,
      survey.levels,
      room.capacity,
      min(room.min_people, 2),
    )
  }

  // Each crowd that may have kept still is pointed out, and no other is.
  claim if result is some(survey) {
    still_crowds.are_the_still_crowds(survey.still_crowds, survey.stretches, survey.empty)
  }

  // So is each stretch or empty time with 10 or more crossings added or removed.
  claim if result is some(survey) {
    heavy_corrections.are_the_heavy_corrections(
      survey.heavy_corrections, survey.doorway.crossings, survey.corrections, survey.empty,
    )
  }

  // So is each time of over 24 hours from one crossing, or the log's start, to the next or its end.
  claim if result is some(survey) { silences.are_the_silences(survey.silences, survey.levels) }

  // All that the trusted time depends on is found without `min_people`, or with it lowered to 2.
  claim if result is some(survey) {
    survey.doorway == Doorway.of(log)
      and survey.empty == stillness.known_empty(log, survey.doorway.crossings, room.still_for)
      and survey.levels == head_count.levels(survey.period, survey.doorway.crossings, survey.empty)
      and survey.corrections == head_count.corrections(survey.doorway.crossings, survey.levels)
      and survey.wholes == gatherings.find(survey.levels, room.capacity, min(room.min_people, 2))
  }

  period = Span { start: (try log.events.first()).at, end: (try log.events.last()).at }
  door = Doorway.of(log)
  empty = stillness.known_empty(log, door.crossings, room.still_for)
  levels = head_count.levels(period, door.crossings, empty)
  corrections = head_count.corrections(door.crossings, levels)
  between = stretches.find(door.crossings, corrections, empty)
  Survey {
    room,
    period,
    doorway: door,
    empty,
    levels,
    corrections,
    gatherings: gatherings.find(levels, room.capacity, room.min_people),
    still_crowds: still_crowds.find(between, empty),
    heavy_corrections: heavy_corrections.find(between, door.crossings, corrections, empty),
    silences: silences.find(levels),
    stretches: between,
    wholes: gatherings.find(levels, room.capacity, min(room.min_people, 2)),
  }
}
