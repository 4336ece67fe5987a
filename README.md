# handshake
Pairs every ball touch with the player positions that are close to it in time and on the pitch, or reports the players that those belong to. It's a *handshake join*: touches and position samples flow through a row of worker threads from opposite ends, and are compared where they pass each other. The pairs come out in time order, and are the same for any number of workers.

## Using it
Add the package with `stet add DIR football/handshake`, and write `trusted` at the end of its line in package.stet. Stet asks that of any package that starts threads, and this one uses nothing else. Call it from main's own task.

    import football/handshake { Event, Limits }

    fn main() {
      touches = [Event { time: 1000, id: 9, x: 0, y: 0 }]
      samples = [
        Event { time: 900, id: 4, x: 30, y: 40 },
        Event { time: 1000, id: 5, x: 900, y: 0 },  // This is too far away.
        Event { time: 1500, id: 4, x: 0, y: 0 },    // This is too late.
      ]

      for pairing in handshake.join(touches, samples, Limits { time: 100, distance: 50 }) {
        Console.print("{pairing.touch.id} is near {pairing.samples.map(sample => sample.id)}")
      }
    }

That prints `9 is near [4]`. The units are yours, and both limits are inclusive. Each list has to be in time order, unless you allow for [late samples](#late-samples), or the call fails with an `OutOfOrder` that names the event. Every touch gets one `Pairing`, even if nobody was near it.

For feeds that are live, or too long to keep, `fold` reads chunks on one thread and hands you pairings on another:

    import football/handshake { Chunk, Event, Limits, Options }

    fn next_tick(edit tick: Int) -> Chunk? {
      if tick == 1000 { return none }
      tick += 1
      here = Event { time: tick, id: 7, x: 0, y: 0 }
      Chunk {
        touches: if tick % 100 == 50 { [here] } else { [] },
        samples: [here],
        no_touch_before: tick,
      }
    }

    fn main() {
      pairs = handshake.fold(
        Limits { time: 5, distance: 50 },
        open: () => 0,
        next: next_tick,
        initial: 0,
        add: (edit total, pairing) => { total += pairing.samples.size },
        options: Options { workers: 3 },
      )

      Console.print("{pairs} pairs")  // This prints "110 pairs".
    }

- A touch comes out as soon as the samples have passed its time limit, even while `next` waits. While chunks are coming fast, they're left to collect for about a millisecond at most. If `add` is slow, `next` is held back.
- If `next` fails or a chunk is refused, `add` first gets just the touches that were due after the last chunk that was accepted, and the call then fails. If `add` fails meanwhile, or a cancel or a deadline comes, the call stops and ends with that instead.
- A cancel, a deadline or a failure of `add` ends any of the calls within about a second, whatever the limits and options. A slow `next` or `add` that never waits is called about twice more at most. A few steps can't be interrupted, and only take longer than that if they handle several gigabytes, as with a chunk or a touch's pairs that are larger than a dense match, or one report of millions of players.
- Events are kept until the other stream has passed them. So while a stream is quiet, say so with `no_touch_before` or `no_sample_before`, or the other one piles up in memory.
- While `add` is slow, the pairs of up to `room` batches of `touch_batch` touches wait for it, and as many again between each two workers. If touches have thousands of pairs each and few in common, make those two options smaller to save memory.
- Chunks of a few thousand events are fastest, but a frame at a time isn't far behind.

## Reporting players
`join_players` and `fold_players` take the same arguments as `join` and `fold`, and then an optional `Listing`. They give each touch one `Report`, which has an `Entry` for each player near it. A player is a sample's id.

    import football/handshake { Event, Limits, Listing }

    fn main() {
      touches = [Event { time: 1000, id: 9, x: 0, y: 0 }]
      samples = [
        Event { time: 900, id: 4, x: 30, y: 40 },
        Event { time: 950, id: 9, x: 3, y: 4 },  // This is the toucher.
        Event { time: 1000, id: 4, x: 6, y: 8 },
        Event { time: 1000, id: 5, x: 0, y: 20 },
      ]

      limits = Limits { time: 100, distance: 50 }
      teams = Map.of_pairs([(9, 1), (4, 2), (5, 2)])
      listing = Listing { whom: :opponents, teams, at_most: 1 }
      for report in handshake.join_players(touches, samples, limits, listing: listing) {
        for entry in report.entries {
          Console.print("{entry.closest.id} was the nearest of {report.total} opponents")
          Console.print("{entry.count} samples, from {entry.first_time} to {entry.last_time}")
        }
      }
    }

That prints `4 was the nearest of 2 opponents`, and then `2 samples, from 900 to 1000`.

- An entry is made from a player's paired samples alone. It has the `closest` one, its exact `squared_distance` from the touch, their `first_time` and `last_time`, and their `count`. Of equally close samples, the closest is the one nearest in time, then the one with the earlier time, and then the one given first.
- Entries come nearest first, and then by id.
- `whom` is `:everyone`, which is the default, or `:others`, `:teammates` or `:opponents`. Those three leave out the toucher, whose id the touch has. An id that isn't in `teams` is nobody's teammate or opponent, and has none.
- `at_most` keeps the nearest few of those, and a report's `total` is how many there were before the cut.
- Reports come out when pairings would, and a call ends in the same ways. What waits for a slow `add` is an entry for each player near each touch, listed or not, and none of their pairs. With 4,000 pairs for each of 22,000 touches, a stalled reader took 18 MB.

## Late samples
If sensors lag, pass an `allowance` as the last argument of any of the four calls. It's a whole number, 0 or more, in the times' units, and is 0 if you leave it out.

    import football/handshake { Event, Limits }

    fn main() {
      touches = [Event { time: 1000, id: 9, x: 0, y: 0 }]
      samples = [
        Event { time: 1000, id: 4, x: 6, y: 8 },
        Event { time: 990, id: 5, x: 3, y: 4 },  // This is 10 late.
      ]

      limits = Limits { time: 100, distance: 50 }
      for pairing in handshake.join(touches, samples, limits, allowance: 10) {
        Console.print("{pairing.touch.id} is near {pairing.samples.map(sample => sample.id)}")
      }
    }

That prints `9 is near [5, 4]`.

- A sample is accepted if it's at most the allowance behind the latest sample given before it. The answers are those of the same samples in time order, with equal times left as they were given.
- Touches get no allowance, and nor does a `no_sample_before`, even if the samples were already past it.
- An `OutOfOrder` has the event's `index` in the stream as it was given, its `time`, and the `earliest` time that would have been accepted there. It reads like "event 2 of the samples is at time 1100, but the earliest that would have been accepted is 1101".
- A live touch comes out once no sample within its time limit would be accepted. So it waits longer by the allowance, unless a `no_sample_before` settles it first.
- A feed's samples are held in memory for the allowance, so don't give far more than you need. With the largest Int, all of a dense match is held until it ends, which took 22 s and 3.4 GB.
- A recording's samples aren't held, so its allowance only decides what's refused, and a few very late ones cost little.

## The demo
demo/main.stet makes up a match in which 22 players and the ball report 500 times a second. It prints who was near the first few players to get the ball, and counts the pairs. `--help` lists its settings.

    stet build demo/main.stet -o tmp/demo
    tmp/demo --workers 2

## Speed
bench/main.stet is a caller that reads every pair or entry, and bench/all.sh times it on each load.

    stet build bench/main.stet -o tmp/bench
    bench/all.sh tmp/bench
    bench/all.sh tmp/bench players

A dense match is the demo's, with 59 million samples and 1.1 million touches, and its times include making it up. A season is 380 recorded matches of 3 million samples and 2,700 touches each. The distance limit is 3 m. These times are from a shared Xeon with 4 cores and AVX-512, and were up to 40% lower when it was quiet.

| Load | Time limit | Pairs | 1 worker | 2 workers | 4 workers | Memory |
|-|-|-|-|-|-|-|
| A dense match, to `fold` in chunks | 0.25 s | 321 million | 0.54 s | 0.58 s | 0.58 s | 15 to 21 MB |
| The same, a frame at a time | 0.25 s | 321 million | 0.84 s | 0.84 s | 0.84 s | 13 to 21 MB |
| A dense match, to `fold` in chunks | 5 s | 2.5 billion | 2.6 s | 2.7 s | 2.5 s | 26 to 28 MB |
| The same, a frame at a time | 5 s | 2.5 billion | 2.5 s | 2.6 s | 2.3 s | 26 to 30 MB |
| A season, to `join` | 0.5 s | 29 million | 2.4 s | 2.7 s | 3.4 s | 20 to 30 MB, besides the recordings |

One worker keeps up with all of those. The pace is set by the caller's `next` at 0.25 s, by its `add` at 5 s, and mostly by reading the recordings from memory in the season. More workers help with much longer time limits: the demo with `--time-ms 30000 --distance-cm 30` takes 2.9 s with one and 1.9 s with three. Many more workers than cores make it much slower.

These are the times for reports, on a quiet machine of that kind. The five minutes are recorded beforehand, with a touch in every frame and the pitch shrunk to crowd it. Just reading their pairs takes 1.9 s.

| Load | Time limit | Pairs summed up | 1 worker | 2 workers | 4 workers | Memory |
|-|-|-|-|-|-|-|
| Five crowded minutes, to `fold_players` | 5 s | 2.5 billion | 0.47 s | 0.29 s | 0.19 s | 200 MB, with the recording |
| A dense match, to `fold_players` in chunks | 5 s | 2.5 billion | 0.90 s | 0.61 s | 0.62 s | 21 to 26 MB |
| The same, a frame at a time | 5 s | 2.5 billion | 0.92 s | 0.61 s | 0.72 s | 20 to 27 MB |
| A dense match, to `fold_players` in chunks | 0.25 s | 321 million | 0.20 s | 0.19 s | 0.21 s | 14 to 22 MB |
| A season, to `join_players` | 0.5 s | 29 million | 1.3 s | 1.4 s | 1.7 s | As for `join` |

The workers do the summing up, so more of them help until the cores run out, and making up a dense match takes one. It's about three times slower where neighboring touches and the distance limit around them span more than 32,767 units, so prefer centimeters to finer ones. Players who have only a few samples each are summed up a pair at a time, which takes longer than just reading those pairs.

With sensors that lag by up to 20 ms (`tmp/bench --lag-ms 20`), a dense match takes 2.3 s in chunks and 2.5 s a frame at a time, in 13 to 21 MB. That's for pairs or reports at 0.25 s, with 1 to 4 workers, since the one thread that puts the samples in order sets the pace. Recorded, it takes 1.2 s in `join_players`, and a match with one sample that's 5,000 s late takes 0.7 s. With every sample up to a minute late it takes 2.4 s, and up to ten minutes late 11 s.

## How it works
                       touches -->
    feeder --> worker 1 <--> ... <--> worker n --> reporter
       |               <-- samples       ^
       +---------------------------------+

Each of those has a mailbox that only it and its two neighbors lock. Stet gives two mailboxes the same lock only in a chain of over 126 workers. Each has a thread too, except that the feeder shares the first worker's.
- **Reading the input.** `fold` calls `next` on a thread of its own, which checks each chunk's order and gathers small ones for the feeder. `join` reads its lists where they are. All the cores but one, up to 12, check the samples' order, and sketch where each is in two bytes, so that a worker fetches only those that may be near a touch.
- **Late samples.** With an allowance, the source's thread keeps samples in a heap until no earlier one can come, so the chain still gets them in time order. A recording that has late samples is checked first, and then played as a feed that has none. Each chunk is a span of time, whose samples are fetched from the blocks of the recording that have any, and sorted.
- **Sharing the work.** The samples around a touch are spread along the chain, oldest at the left. A batch of touches sets out once all the samples that it could match have. It's compared with each worker's share in turn, by vector instructions, and carries what it finds to the reporter. So nothing has to be sorted or merged.
- **Neighboring touches.** They're near nearly the same samples. So a worker picks candidates once for a spell of touches, and records only how each touch's pairs differ from the last one's. The reporter edits one list in place. If most candidates turn out not to be in any pair, the worker drops those.
- **Players.** For reports, a worker sorts a spell's candidates into a track for each player. Each touch measures a stretch of each track by vector instructions, and merges the result into the entry that earlier workers have made. The reporter only chooses, ranks and cuts the entries.
- **Stopping.** A worker searches its samples in rounds of about 262,000, and looks for a cancel after each. A batch has at most 1,024 touches whatever `Options` allows, so a round is short.
- **The handshake.** A worker keeps the samples that it has sent until they're acknowledged. Touches that arrive before the acknowledgment crossed them on the way, and meet them there.
- **Room.** At most `Options.room` batches of a stream are unacknowledged between two neighbors.

## What's proved
The proofs are about the code that ships, for all times, positions, limits and options. They cover each station of the chain, and any number of workers together, running in any order with any delay to their messages. They leave out the code that carries your input to the chain and its answers back to you, and they don't rule out a stall or a panic. Those are [only tested](#whats-only-tested).

**Every pair exactly once, in time order.** The touches reach the reporter in the order they were given, with none skipped or repeated, and all have come by the end of the join. The reporter hands over one pairing for each, in turn. It has every sample that's within both limits, once and in order, and no other.

**A report says just what its touch's pairs say.** The reporter hands over one report for each touch, in turn. It lists each chosen player who has a pair with that touch, once and in order, and nobody else. His closest sample, squared distance, times and count come from just those pairs, with ties broken as above. The list is cut only at `at_most`, and has the right total.

**Expiry.** A worker drops a batch of samples only if its neighbor has acknowledged it, or no touch that's still to come could match it. It never drops a touch.

**Room.** The feeder and each worker never have more unacknowledged batches of a stream than their room. A worker acknowledges only the batches that it has accepted or passed on.

**Memory.** A worker sends at most two copies of samples toward the reporter for each pair that it finds. That doesn't limit a list's spare capacity, the copies made while searching, or a join's total memory.

**Order of the input.** A feed's check accepts a chunk exactly when its touches are in time order, no sample is more than the allowance behind one before it, and it keeps the earlier promises. A stream's check names the first event that's too late, with its place, its time and the earliest time that would have been accepted. A recording that isn't played as a feed is read in parts, and a part whose samples are out of order is never passed on.

**A feed that goes wrong.** Once the feeder is told of it, the touches that it has sent or will send are exactly those that were due, and it keeps every sample that it was given.

**Late samples.** The sorter puts the accepted samples in time order, with ties as they were given, and loses and repeats none. It holds a sample only while an earlier one could still come, and holds none once it's told that the feed has ended. A recording that has late samples is played in spans that meet end to end, until every time has been played. Each has all of its samples once, in time order, with ties as they were given.

pairs.stet and summaries.stet say what the right answer is, and proved.stet states the main rules. `stet prove` lists one assumption, that the distance tests in `test_candidates` and `follow` return. Two steps in `test_candidates` prove that they do.

## What's only tested
- **The way in.** That your limits, options, listing and allowance reach the proved code. That every chunk, and the end of the feed, goes through to the sorter and the feeder, once and in order. That includes the small chunks that the source's thread holds back to gather, the huge ones that it passes on in parts, delivering a recording's parts, and the touches that go with each span of one that has late samples.
- **The threads.** That each station hears just its neighbors' messages, in the order they were sent.
- **The way out.** That what the reporter hands over reaches `add`, or the list that `join` or `join_players` returns.
- **Progress.** That the chain never gets stuck or panics, and that a touch comes out as soon as it's due.
- **Memory.** That expired samples are really dropped, that a slow `add` holds `next` back, and that what waits for a reader of reports doesn't grow with the pairs.
- **Refusing and stopping.** Which recordings are refused, that the `OutOfOrder` you get is the one that the stream's check made, that a feed's failure waits for its due touches to be read, and what happens at a cancel or a failure of `add`.

The tests compare the package with a plain join and plain reports, in chains of 1 to 6 workers under random schedules and on simulated threads. They count the batches on every link, pause a source at random to see that just the touches that are due have come out, and stop a join or break off its feed at random to see what `add` has had. test/real_threads.stet does the comparison on real threads, with up to 254 workers, and test/stopping.stet stops threads that are too busy to wait. test/slow_calls.stet counts the calls that a slow `next` or `add` gets after a stop. test/long_limits.stet times a deadline under the largest time limit, and slow/stop_anywhere.stet, which the gate doesn't run, does so for any limits and options. test/broken_feeds.stet has a dense match go wrong. test/large_reports.stet reports a crowd of 100,000, and measures the memory behind a stalled reader. test/late_samples.stet compares a lagging match with the same one in order, and times a whole one. test/stray_samples.stet does so for recordings in several kinds of disorder.

## What's checked as it runs
Each stream's order is checked as it's read. An acknowledgment of a batch that wasn't sent is a panic, and so is a negative allowance, or an index or a sum that's out of range.
