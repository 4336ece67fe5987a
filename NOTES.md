# Notes

## Open questions about the spec
None.

## Rules that must always hold
1. Every touch is paired with every sample that's within the time and distance limits, exactly once, however many workers there are.
2. Nothing is paired that's outside either limit.
3. Pairs come out in time order.
4. A record expires only when no future arrival could match it.
5. A worker passes records on only when its neighbor has room.
6. The chain never gets stuck: a touch is reported once the samples have passed its time limit, with no need for more input. They've passed a time when a sample at that time would be refused, and that's what makes a touch *due*. So a source never keeps back events that a touch is waiting for.
7. A report says exactly what its touch's pairs say. Each listed player is there once, and each of his pairs is counted once, whatever the workers, options and chunks.
8. The memory that waits for a slow reader of reports grows with the players near each touch, and not with their pairs.
9. Callers who ask for pairs don't pay for reports, in speed or in changes to their code.
10. A sample ends the join exactly when it's later than the allowance permits, or breaks a promise. Any other counts like one that came on time.
11. Callers who give no allowance don't pay for it, in their answers, in speed or in changes to their code.
12. When a live feed is refused or its source fails, the reader has had exactly the touches that were due after the last accepted chunk, each whole, once and in order, whatever the workers, the options and its own speed.
13. A cancel, a deadline or the reader's own failure ends a call promptly: within about a second, whatever the limits and options, and about two more calls of a slow `next` or `add`.

## Other rules
- A pair is one touch and one position sample. A player who is sampled 200 times near a touch is in 200 pairs with it, and in one entry of its report.
- Pairs are ordered by the touch's time, and then by the sample's. Events with equal times keep the order in which they were given. Reports come in the same order as pairings.
- Room is a fixed number of batches that a neighbor has been sent and hasn't acknowledged. The samples that a worker has accepted have no limit of their own, since a limit would have to drop one that could still match.
- `Options` gives upper limits. The chain never uses more than 1,024 touches or 65,536 samples in a batch, or room for more than 65,536 batches, so that it can stop promptly.
- Room doesn't count pairs or players, so a batch can be any size. That includes the players that a report won't list.
- A stream that's far ahead isn't refused. If the other is quiet and promises nothing, it piles up until memory runs out.
- A player is a sample's id, and is near a touch if one of his samples is paired with it. His entry is made from those samples alone.
- His closest sample is the one nearest on the pitch, then the one nearest in time, then the one with the earlier time, and then the one given first. Entries come nearest first, and then by id.
- An id with no team is nobody's teammate or opponent, and has none.
- A report is cut to its nearest few after choosing whom to list, and its total is counted before the cut.
- The time limit applies both before and after the touch.
- Distance is the straight line on the pitch, with no height.
- A promise such as `no_touch_before` is about the events after its own chunk. It gets no allowance, and binds even if its stream is already past that time. A weaker one doesn't take it back.
- The allowance is measured from the latest time of any sample given before, whoever's it was. Touches get none, and their times don't count toward it.
- If both lists given to `join` are out of order, it names the late event that it comes to first, reading 4,096 events at a time from whichever list is further behind.
- `next` and `add` aren't called again once a call has been interrupted, or has ended after a deadline. One that never waits may be called about twice more after another cancel or a failure of `add`, or for a few milliseconds if that's longer.
- A source that fails once the call has been canceled, or is past its deadline, ends it with that and not with its own failure.
- A join that's canceled, or whose reader fails, has reported some first part of its pairings or reports, each of them whole. How many depends on the threads' timing.
