import ./doorway { Direction }

fn crossing(direction: Direction, doubt: Doubt = :clean) -> Crossing {
  Crossing { at: Moment.epoch(), direction, doubt }
}

const entry = crossing(:entry)
const exit = crossing(:exit)

fn between_empties(crossings: [Crossing]) -> List<Int> { head_counts(crossings, true, true) }

test "a count that adds up is left alone, however doubtful" {
  expect between_empties([crossing(:entry, each(Doubt.all)), entry, exit, exit]) == [0, 1, 2, 1, 0]
  expect between_empties([]) == [0]
}

test "a slow entry explains an extra exit" {
  expect between_empties([entry, crossing(:entry, :slow), exit, exit, exit]) == [0, 1, 3, 2, 1, 0]
}

test "a fleeting entry explains a missing exit" {
  expect between_empties([entry, crossing(:entry, :fleeting), exit]) == [0, 1, 1, 0]
}

test "a doubtful crossing isn't removed if someone later needs it to leave" {
  expect between_empties([crossing(:entry, :fleeting), exit, entry]) == [0, 1, 0, 0]
}

test "errors that cancel out are still corrected" {
  expect between_empties([exit, entry]) == [0, 0, 0]
}

test "an end that isn't known to be empty may have people inside" {
  expect head_counts([exit, exit, entry], false, false) == [2, 1, 0, 1]
  expect head_counts([exit, exit, entry], false, true) == [2, 1, 0, 0]
  expect head_counts([exit, exit, entry], true, false) == [0, 0, 0, 1]
}

test "corrections are spread over equally doubtful crossings" {
  counts = between_empties(List.filled(100, entry) + List.filled(110, exit))
  for index in 0..100 { expect counts[index + 1] - counts[index] <= 2 }
  for index in 0..=80 { expect counts[index + 20] - counts[index] > 20 }
}

// The slow search below shares the tables of costs, so it wouldn't notice a slip in one.
test "of two crossings, the more doubtful is corrected, whichever came first" {
  first_removed: List<Doubt> = [:fleeting, :garbled, :wavering, :slow, :clean]
  first_doubled: List<Doubt> = [:slow, :garbled, :wavering, :clean, :fleeting]
  for rank in 0..4 {
    (removed, kept) =
      (crossing(:entry, first_removed[rank]), crossing(:entry, first_removed[rank + 1]))
    expect between_empties([removed, kept, crossing(:exit, :fleeting)]) == [0, 0, 1, 0]
    expect between_empties([kept, removed, crossing(:exit, :fleeting)]) == [0, 1, 1, 0]

    (doubled, single) =
      (crossing(:entry, first_doubled[rank]), crossing(:entry, first_doubled[rank + 1]))
    expect between_empties([doubled, single, exit, exit, exit]) == [0, 2, 3, 2, 1, 0]
    expect between_empties([single, doubled, exit, exit, exit]) == [0, 1, 3, 2, 1, 0]
  }
}

fn cost_of(seen: Crossing, people: Int) -> Int {
  if people == 0 { return cost_to_remove(seen.doubt) }
  cost_to_add(seen.doubt) * people * (people - 1) / 2
}

// The slow model tries every head count after every crossing, and returns the least total price.
fn least(
  crossings: [Crossing],
  starts_empty: Bool,
  ends_empty: Bool,
  price: fn(Crossing, Int) -> Int,
) -> Int? {
  counts = crossings.size + 2
  var best: List<Int?> =
    List.filled_by(counts, count => if starts_empty and count > 0 { none } else { some(0) })
  for seen in crossings {
    var next = List<Int?>()
    for after in 0..counts {
      var totals = List<Int>()
      for before, so_far in best {
        people = if seen.direction is :entry { after - before } else { before - after }
        if people >= 0 and so_far is some(total) { totals.push(total + price(seen, people)) }
      }

      next.push(totals.min())
    }

    best = next
  }

  if ends_empty { best[0] } else { best.filter_map(total => total).min() }
}

type Stretch = List<(Direction, Doubt)> where it.size <= 30

test "no other corrections are fewer or cheaper" (
  stretch: Stretch,
  starts_empty: Bool,
  ends_empty: Bool,
) {
  crossings = stretch.map(((direction, doubt)) => crossing(direction, doubt))
  counts = head_counts(crossings, starts_empty, ends_empty)
  var cost = 0, corrections = 0
  for index, seen in crossings {
    people = (counts[index + 1] - counts[index]) * seen.direction.sign
    expect people >= 0
    cost += cost_of(seen, people)
    corrections += (people - 1).abs()
  }

  expect least(crossings, starts_empty, ends_empty, cost_of) == cost
  expect least(crossings, starts_empty, ends_empty, (_, people) => (people - 1).abs())
    == corrections
}
