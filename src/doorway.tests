import ./fixtures { span }
import ./log_lines { beams_from, log_of }

// log_lines.tests says what the letters of a sequence mean.
fn after(sequence: Str, pace: Duration = 150ms) -> Doorway {
  Doorway.of(log_of([beams_from(Moment.epoch(), sequence, pace)]))
}

fn Doorway.directions(self) -> List<Direction> { @crossings.map(crossing => crossing.direction) }
fn Doorway.doubts(self) -> List<Doubt> { @crossings.map(crossing => crossing.doubt) }

test "an entry and an exit" {
  expect after("OIoiIOio").crossings == [
    Crossing { at: Moment.from_ms(450), direction: :entry, doubt: :clean },
    Crossing { at: Moment.from_ms(1050), direction: :exit, doubt: :clean },
  ]
}

test "backing out is a turnback, from either side and any depth" {
  doorway = after(each("Oo", "OIio", "OIoOio", "Ii", "IOoi", "IOiIoi"))
  expect doorway.crossings.is_empty() and doorway.turnbacks == 1
}

test "what makes a crossing doubtful" {
  expect after("OIoi", 66ms).doubts() == [:fleeting]
  expect after("OIoi", each(67ms, 500ms)).doubts() == [:clean]
  expect after("OIoi", 501ms).doubts() == [:slow]
  expect after("OIiIoi").doubts() == [:wavering]
  expect after("OIIoi").doubts() == [:garbled]
}

test "a crossing with several doubts gets the first of fleeting, garbled, wavering and slow" {
  expect after("OIIiIoi", 30ms).doubts() == [:fleeting]
  expect after("OIIiIoi", 1s).doubts() == [:garbled]
  expect after("OIiIoi", 1s).doubts() == [:wavering]
}

test "a crossing of exactly 0.2 s isn't fleeting" {
  expect after("OIiIoi", 40ms).doubts() == [:wavering]
}

test "beams that clear at the same instant leave the direction in doubt" {
  var doorway = after("OIo")
  doorway.observe(Event { at: Moment.from_ms(300), signal: :cleared(:inner) })
  expect doorway.doubts() == [:garbled]
}

test "a stray clear is tallied, and doesn't spoil the next crossing" {
  doorway = after("iOIoi")
  expect doorway.repeated_signals == 1 and doorway.doubts() == [:clean]
}

test "a passage whose last line is lost runs on into the next" {
  expect after("IOi" + "IOio").doubts() == [:garbled]

  doorway = after(each("IOi" + "OIoi", "OIi" + "IOio"))
  expect doorway.crossings.is_empty() and doorway.turnbacks == 1 and doorway.repeated_signals == 1
}

test "a passage of a minute is a blockage, however it ends" {
  sequence = each("OIoi", "OIio")
  expect after(sequence, 20s).blockages == [span(0, 60)]
  expect after(sequence, 19s).blockages.is_empty()
}

test "an unfinished passage isn't counted" {
  doorway = after("OIoiOIo")
  expect doorway.directions() == [:entry]
  expect doorway.blocked_since() == Moment.from_ms(600)
  expect after("OIoi").blocked_since() is none
}

// The places are the corridor (0), the outer beam, both beams, the inner beam and the room (4).
test "someone who wanders is counted just when they reach the other side" (
  steps_inward: List<Bool>,
) {
  var sequence = "", place = 0, side = 0, expected = List<Direction>()
  for is_inward in steps_inward {
    if place == 0 or (is_inward and place < 4) {
      sequence.push("OIoi"[place])
      place += 1
    } else {
      place -= 1
      sequence.push("oiOI"[place])
    }

    if place == 4 - side {
      expected.push(if place == 4 { :entry } else { :exit })
      side = place
    }
  }

  expect after(sequence).directions() == expected
}
