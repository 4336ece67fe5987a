# Notes

## Open questions about the spec
None.

## Rules that must always hold
A touch is *due* once a sample at the end of its time limit would be refused. The *reader* is the caller's `add`.

1. Each touch is paired exactly once with every sample that's within both limits, and with no other, whatever the workers, options and chunks.
2. Pairs come out in time order.
3. A report says exactly what its touch's pairs say. Each listed player is there once, and each of his pairs is counted once.
4. A record expires only when no future arrival could match it.
5. A worker passes records on only when its neighbor has room.
6. A sample is refused exactly when it's later than the allowance permits, or breaks a promise. Any other counts like one that came on time.
7. The chain never gets stuck. Until a live feed ends, the reader gets exactly the touches that are due, each whole, once and in order, with no need for more input. That holds even if the next chunk is refused or the source fails, however slow the reader is.
8. A cancel, a deadline or the reader's own failure ends a call promptly, even if touches are still due: within about a second, whatever the limits and options, and about two more calls of a slow `next` or `add`. README.md has the exception for steps that are too large to interrupt.
9. The memory that waits for a slow reader of reports grows with the players near each touch, and not with their pairs.

## Other rules
- Room is a fixed number of batches that a neighbor has been sent and hasn't acknowledged. The samples that a worker has accepted have no limit of their own, since a limit would have to drop one that could still match.
- Room doesn't count pairs or players, so a batch can be any size. That includes the players that a report won't list.
- `Options` gives upper limits. The chain never uses more than 1,024 touches or 65,536 samples in a batch, or room for more than 65,536 batches, so that it can stop promptly.
- A promise such as `no_touch_before` binds even if its stream is already past that time, and a weaker one doesn't take it back.
- The allowance is measured from the latest time of any sample given before, whoever's it was. The touches' times don't count toward it.
- If both lists given to `join` are out of order, it names the late event that it comes to first, reading 4,096 events at a time from whichever list is further behind.
- `next` and `add` aren't called again once a call has been interrupted, or has ended after a deadline. After another cancel or a failure of `add`, a fast one that never waits may go on being called for a few milliseconds.
- A source that fails once the call has been canceled, or is past its deadline, ends it with that and not with its own failure.
