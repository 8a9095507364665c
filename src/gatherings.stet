// Groups the head count into gatherings.
import ./head_count { Level }
import ./spans { Span, follow_in_turn }

part proofs/gatherings

pub data Gathering {
  span: Span,
  peak: Int,
  micros_above: Int = 0,   // The time above capacity. Sums of Durations are clamped, not exact.
  overflow: Span? = none,  // From the first moment above capacity to the last.
  first_level: Int = 0,    // Its head counts are `levels[first_level..end_level]`.
  end_level: Int = 0,
  longest_lull: Duration = 0s,  // The longest time with no crossing.
}

spec fn is_gathered(levels: [Level], k: Int, fewest: Int) -> Bool {
  0 <= k < levels.size and levels[k].people >= fewest
}

// Whether `levels[first..end]` all have at least `fewest` people, and those on each side don't.
spec fn is_spell(levels: [Level], first: Int, end: Int, fewest: Int) -> Bool {
  first < end
    and (every k in first..end { is_gathered(levels, k, fewest) })
    and not is_gathered(levels, first - 1, fewest)
    and not is_gathered(levels, end, fewest)
}

// How many spells begin before `levels[end]`.
spec fn spells_before(levels: [Level], end: Int, fewest: Int) -> Int {
  claim result >= 0
  decreases end

  if end <= 0 { return 0 }
  begins = is_gathered(levels, end - 1, fewest) and not is_gathered(levels, end - 2, fewest)
  spells_before(levels, end - 1, fewest) + if begins { 1 } else { 0 }
}

pub spec fn micros_over(levels: [Level], capacity: Int) -> Int {
  levels.sum(level => if level.people > capacity {
    (level.span.end - level.span.start).micros()
  } else {
    0
  })
}

// Whether each of a gathering's figures is right for its own levels.
spec fn sums_up(gathering: Gathering, spell: [Level], capacity: Int) -> Bool {
  opaque
  over = spell.filter(level => level.people > capacity)
  spell.size > 0
    and gathering.span.start == spell[0].span.start
    and gathering.span.end == spell[spell.size - 1].span.end
    and spell.all(level => level.people <= gathering.peak)
    and spell.any(level => level.people == gathering.peak)
    and gathering.micros_above == micros_over(spell, capacity)
    and gathering.overflow?.start == over.first()?.span.start
    and gathering.overflow?.end == over.last()?.span.end
    and spell.all(level => level.span.end - level.span.start <= gathering.longest_lull)
    and (gathering.longest_lull == 0s
      or spell.any(level => level.span.end - level.span.start == gathering.longest_lull))
}

// Whether there's one gathering for each spell, in the same order, and it sums that spell up.
pub spec fn are_the_gatherings(
  found: [Gathering],
  levels: [Level],
  capacity: Int,
  min_people: Int,
) -> Bool {
  fewest = min(min_people, capacity + 1)
  found.size == spells_before(levels, levels.size, fewest) and every first in 0..levels.size {
    every end in first..=levels.size {
      if is_spell(levels, first, end, fewest) {
        place = spells_before(levels, first, fewest)
        place < found.size and sums_up(found[place], levels[first..end], capacity)
      }
    }
  }
}

// Whether each gathering's time above capacity is that of the levels that it points to. It doesn't
// say which levels those are.
pub spec fn have_the_right_time_above(found: [Gathering], levels: [Level], capacity: Int) -> Bool {
  every gathering in found {
    0 <= gathering.first_level <= gathering.end_level <= levels.size
      and gathering.micros_above
        == micros_over(levels[gathering.first_level..gathering.end_level], capacity)
  }
}

// Whether the gatherings point to just the spells, in order, and start and end with them. It says
// nothing of their other figures.
pub spec fn have_the_right_bounds(found: [Gathering], levels: [Level], fewest: Int) -> Bool {
  all_are_found = every k, level in levels {
    if level.people >= fewest {
      any gathering in found { gathering.first_level <= k < gathering.end_level }
    }
  }

  all_are_found and every i, gathering in found {
    is_spell(levels, gathering.first_level, gathering.end_level, fewest)
      and gathering.span.start == levels[gathering.first_level].span.start
      and gathering.span.end == levels[gathering.end_level - 1].span.end
      and every j in 0..i { found[j].end_level < gathering.first_level }
  }
}

// A gathering is an unbroken spell with at least `min_people` inside. An overflow always is one.
pub fn find(levels: [Level], capacity: Int, min_people: Int) -> List<Gathering> {
  claim are_the_gatherings(result, levels, capacity, min_people)
  claim have_the_right_time_above(result, levels, capacity)
  claim have_the_right_bounds(result, levels, min(min_people, capacity + 1))
  claim if follow_in_turn(levels.map(level => level.span)) {
    follow_in_turn(result.map(gathering => gathering.span))
  }

  // All of the time above capacity is reported, and no other time is.
  claim result.sum(gathering => gathering.micros_above) == micros_over(levels, capacity)

  // No peak is made up, and no overflow is higher than every peak.
  claim every gathering in result { levels.any(level => level.people == gathering.peak) }
  claim every level in levels {
    if level.people > capacity { result.any(gathering => gathering.peak >= level.people) }
  }

  claim every gathering in result {
    (gathering.overflow is not none) == (gathering.peak > capacity)
  }

  var found = List<Gathering>(), is_under_way = false
  spec fewest = min(min_people, capacity + 1)
  spec var began = 0
  for index, level in levels {
    invariant is_under_way == is_gathered(levels, index - 1, fewest)
    invariant found.size == spells_before(levels, index, fewest)
    invariant if is_under_way {
      0 <= began < index
        and not is_gathered(levels, began - 1, fewest)
        and (every k in began..index { is_gathered(levels, k, fewest) })
        and spells_before(levels, began, fewest) == found.size - 1
        and sums_up(found[found.size - 1], levels[began..index], capacity)
    }

    invariant every first in 0..index {
      every end in first..index {
        if is_spell(levels, first, end, fewest) {
          place = spells_before(levels, first, fewest)
          place < found.size - (if is_under_way { 1 } else { 0 })
            and sums_up(found[place], levels[first..end], capacity)
        }
      }
    }

    invariant if is_under_way { found[found.size - 1].end_level == index }
    invariant have_the_right_bounds(found, levels[..index], fewest)

    if level.people < min_people and level.people <= capacity {
      is_under_way = false
      continue
    }

    if not is_under_way {
      found.push(Gathering { span: level.span, peak: level.people, first_level: index })
      spec began = index
    }

    is_under_way = true
    found[found.size - 1].include(index, level, capacity)
  }

  found
}

fn Gathering.include(edit self, index: Int, level: Level, capacity: Int) {
  @end_level = index + 1
  @span.end = level.span.end
  @peak = max(@peak, level.people)
  @longest_lull = max(@longest_lull, level.span.length())
  if level.people > capacity {
    @micros_above += level.span.length().micros()
    @overflow = Span { start: @overflow?.start else level.span.start, end: level.span.end }
  }
}

pub spec fn Gathering.is_part_of(self, whole: Gathering) -> Bool {
  whole.first_level <= @first_level
    and @end_level <= whole.end_level
    and whole.span.start <= @span.start
    and @span.end <= whole.span.end
}
