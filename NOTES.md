# Notes

## Open questions about the spec
- **What is a pair?** It's taken to be one touch and one position sample. A player who is sampled 200 times near a touch is in 200 pairs with it, and picking one of them is left to the caller.
- **Whose time orders the pairs?** It's taken to be the touch's, and then the sample's. Events with equal times keep the order in which they were given.
- **What is room?** It's taken to be a fixed number of batches that a neighbor has been sent and hasn't acknowledged. The samples that a worker has accepted have no limit of their own, since a limit would have to drop one that could still match.
- **Should room count pairs too?** It's taken not to, so a batch can be any size. With the default options, a stalled `add` and scattered touches with 3,800 pairs each, 4.3 GB was waiting, against 0.3 GB with `room: 4, touch_batch: 128`. The alternative is a limit in bytes, which would have to cut a batch on its way.
- **Should a stream that's far ahead be refused?** It's taken not to be. If the other is quiet and promises nothing, it piles up until memory runs out. The alternative is an option for the most events to keep, past which `fold` would fail.

## Rules that must always hold
1. Every touch is paired with every sample that's within the time and distance limits, exactly once, however many workers there are.
2. Nothing is paired that's outside either limit.
3. Pairs come out in time order.
4. A record expires only when no future arrival could match it.
5. A worker passes records on only when its neighbor has room.
6. The chain never gets stuck: a touch is reported once the samples have passed its time limit, with no need for more input. So a source never keeps back events that a touch is waiting for.

## Other rules
- The time limit applies both before and after the touch.
- Distance is the straight line on the pitch, with no height.
- A promise such as `no_touch_before` is about the events after its own chunk. One that's earlier than its stream has reached changes nothing.
- If both lists given to `join` are out of order, it names the late event that it comes to first, reading 4,096 events at a time from whichever list is further behind.
- `next` and `add` aren't called again once a call has been interrupted, or has ended after a deadline. But one that never waits is slower to hear of another cancel or a failure: it may be called about 64 more times, or for a few milliseconds if that's longer.
- A worker that's stopped first finishes comparing its current batch of touches, and perhaps the next.
- A join that fails or is canceled has reported some first part of its pairings, each of them whole. How many depends on the threads' timing.
