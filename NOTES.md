# Notes

## Open questions
- **What if a remake waits too long as well?** "Exactly one remake order" is read as one for each
  batch that spoils. So a spoiled remake gets one order of its own. The other reading would leave
  the course without that dish.
- **May a remake be ordered early,** once it's clear that a dish won't last? The spec orders remakes
  of dishes that "have waited too long", so the order waits until the limit has passed. That can
  make a course later than it had to be, but wastes nothing if the speeches end sooner.
- **How much can a station do at once?** The spec gives no capacity, so there's no limit. To keep
  two tasks of a dish apart, make one a prerequisite of the other.
- **Do later courses slip too?** Here they do: guests always get the menu's time between two
  courses, even if that costs a remake.

## Rules that must always hold
1. No task fires before its prerequisites have finished.
2. A repeated call, or a repeated answer, never gets a dish cooked twice.
3. A dish that has outlasted its holding limit is never served.
4. Such a dish gets exactly one remake order, and no other dish gets any.
5. When a course slips, only unstarted work moves.
6. A course goes out whole, in its turn, and never while the captain has it delayed.
7. If the cooks keep to their times, every dish of a course is ready just as it's served.
