# Notes

## Open questions

- What does the real counter's log look like? The spec gives no format, so README.md sets one.
- How long is "long stillness"? People pray without moving much, so it's 20 minutes unless
  `--still-for` says otherwise. Someone asleep for longer than that is taken for an empty room.
- What is a gathering? Here it's an unbroken spell with at least two people inside, unless
  `--min-people` says otherwise.

## Rules that must always hold

1. The head count is a whole number, and is never negative.
2. The head count is zero whenever the room is known to be empty.
3. Someone who steps in and backs out adds nothing.
4. Every added or removed crossing is listed.
5. No more is corrected than has to be, and the most doubtful crossings are corrected first.
6. The time above capacity is just the time when the head count was above it. A full room isn't over.
