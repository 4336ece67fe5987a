# handshake
Pairs every ball touch with the player positions that are close to it in time and on the pitch. It's a *handshake join*: touches and position samples flow through a row of worker threads from opposite ends, and are compared where they pass each other. The pairs come out in time order, and are the same for any number of workers.

## Using it
Add the package with `stet add DIR football/handshake`, and write `trusted` at the end of its line in package.stet. Stet asks that of any package that starts threads, and this one uses nothing else. Call it from main's own task.

    import football/handshake { Event, Limits }

    fn main() {
      touches = [Event { time: 1000, id: 9, x: 0, y: 0 }]
      samples = [
        Event { time: 900, id: 4, x: 30, y: 40 },
        Event { time: 1000, id: 5, x: 900, y: 0 },  // This is too far away.
        Event { time: 1500, id: 4, x: 0, y: 0 },    // This is too late.
      ]

      for pairing in handshake.join(touches, samples, Limits { time: 100, distance: 50 }) {
        Console.print("{pairing.touch.id} is near {pairing.samples.map(sample => sample.id)}")
      }
    }

That prints `9 is near [4]`. The units are yours, and both limits are inclusive. Each list has to be in time order, or the call fails with an `OutOfOrder` that names the event. Every touch gets one `Pairing`, even if nobody was near it.

For feeds that are live, or too long to keep, `fold` reads chunks on one thread and hands you pairings on another:

    import football/handshake { Chunk, Event, Limits, Options }

    fn next_tick(edit tick: Int) -> Chunk? {
      if tick == 1000 { return none }
      tick += 1
      here = Event { time: tick, id: 7, x: 0, y: 0 }
      Chunk {
        touches: if tick % 100 == 50 { [here] } else { [] },
        samples: [here],
        no_touch_before: tick,
      }
    }

    fn main() {
      pairs = handshake.fold(
        Limits { time: 5, distance: 50 },
        open: () => 0,
        next: next_tick,
        initial: 0,
        add: (edit total, pairing) => { total += pairing.samples.size },
        options: Options { workers: 3 },
      )

      Console.print("{pairs} pairs")  // This prints "110 pairs".
    }

- A touch comes out as soon as the samples have passed its time limit, even while `next` waits. While chunks are coming fast, they're left to collect for about a millisecond at most. If `add` is slow, `next` is held back.
- Events are kept until the other stream has passed them. So while a stream is quiet, say so with `no_touch_before` or `no_sample_before`, or the other one piles up in memory.
- Chunks of a few thousand events are fastest, but a frame at a time isn't far behind.

## The demo
demo/main.stet makes up a match in which 22 players and the ball report 500 times a second. It prints who was near the first few players to get the ball, and counts the pairs. `--help` lists its settings.

    stet build demo/main.stet -o tmp/demo
    tmp/demo --workers 2

## Speed
bench/main.stet is a caller that reads every pair, and bench/all.sh times it on each load.

    stet build bench/main.stet -o tmp/bench
    bench/all.sh tmp/bench

A dense match is the demo's, with 59 million samples and 1.1 million touches, and its times include making it up. A season is 380 recorded matches of 3 million samples and 2,700 touches each. The distance limit is 3 m. These times are from a shared Xeon with 4 cores and AVX-512, and were up to 40% lower when it was quiet.

| Load | Time limit | Pairs | 1 worker | 2 workers | 4 workers | Memory |
|-|-|-|-|-|-|-|
| A dense match, to `fold` in chunks | 0.25 s | 321 million | 0.54 s | 0.58 s | 0.58 s | 15 to 21 MB |
| The same, a frame at a time | 0.25 s | 321 million | 0.84 s | 0.84 s | 0.84 s | 13 to 21 MB |
| A dense match, to `fold` in chunks | 5 s | 2.5 billion | 2.6 s | 2.7 s | 2.5 s | 26 to 28 MB |
| The same, a frame at a time | 5 s | 2.5 billion | 2.5 s | 2.6 s | 2.3 s | 26 to 30 MB |
| A season, to `join` | 0.5 s | 29 million | 2.4 s | 2.7 s | 3.4 s | 20 to 30 MB, besides the recordings |

One worker keeps up with all of those. The pace is set by the caller's `next` at 0.25 s, by its `add` at 5 s, and mostly by reading the recordings from memory in the season. More workers help with much longer time limits: the demo with `--time-ms 30000 --distance-cm 30` takes 2.9 s with one and 1.9 s with three. Many more workers than cores make it much slower.

## How it works
                       touches -->
    feeder --> worker 1 <--> ... <--> worker n --> reporter
       |               <-- samples       ^
       +---------------------------------+

Each of those has a mailbox that only it and its two neighbors lock. Stet gives two mailboxes the same lock only in a chain of over 126 workers. Each has a thread too, except that the feeder shares the first worker's.
- **Reading the input.** `fold` calls `next` on a thread of its own, which checks each chunk's order and gathers small ones for the feeder. `join` reads its lists where they are. All the cores but one, up to 12, check the samples' order, and sketch where each is in two bytes, so that a worker fetches only those that may be near a touch.
- **Sharing the work.** The samples around a touch are spread along the chain, oldest at the left. A batch of touches sets out once all the samples that it could match have. It's compared with each worker's share in turn, by vector instructions, and carries what it finds to the reporter. So nothing has to be sorted or merged.
- **Neighboring touches.** They're near nearly the same samples. So a worker picks candidates once for a spell of touches, and records only how each touch's pairs differ from the last one's. The reporter edits one list in place.
- **The handshake.** A worker keeps the samples that it has sent until they're acknowledged. Touches that arrive before the acknowledgment crossed them on the way, and meet them there.
- **Room.** At most `Options.room` batches of a stream are unacknowledged between two neighbors.

## What's proved
- The test for expiry is true exactly when the other stream has promised to bring nothing more within the time limit.
- The earliest and latest times that are worked out for a touch take in exactly the times within its limit.
- The general test for distance is exact for all coordinates and limits. So is the vector test that replaces it in an area up to 32,767 units across, for the offsets that it's given. Working out those offsets is only tested.
- The quick test before those accepts exactly the coordinates within the limit of a given range.
- A link's count of unacknowledged batches never exceeds its room, and nothing sends on a link that's full.

## What's only tested
That the chain applies those tests to the right records, and sends every batch by a link, is only tested. So are the sketches, the other vector loops, the editing of the list, the handshake, the order and that it never gets stuck. So "every pair exactly once" is tested and not proved. The tests compare the package with a plain join, in chains of 1 to 6 workers under random schedules and on simulated threads, and count the batches on every link. test/real_threads.stet does that comparison on real threads, with up to 254 workers.

That each stream is in time order is checked as it's read.
