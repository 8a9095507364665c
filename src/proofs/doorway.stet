part of doorway

// Once both beams are clear, what follows is read as if the log began there.
proof fn clear_doorway_forgets(before: [Event], after: [Event]) {
  require is_left_clear(before)
  claim every beam: Beam {
    is_left_broken(before + after, beam) == is_left_broken(after, beam)
  }

  claim opening_signal(before + after) == opening_signal(after)
  claim crossings_in(before + after) == crossings_in(before) + crossings_in(after)

  if after.size > 0 { clear_doorway_forgets(before, after[..after.size - 1]) }
}

proof fn nothing_while_blocked(events: [Event], end: Int) {
  require 1 <= end <= events.size and every k in 1..=end { not is_left_clear(events[..k]) }
  claim crossings_in(events[..end]).is_empty()
  claim opening_signal(events[..end]) == events[0].signal
  decreases end

  if end > 1 { nothing_while_blocked(events, end - 1) }
}
