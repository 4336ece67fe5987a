# handshake
This package finds the players who were near each touch of the ball in a football match. You give it the ball's touches and samples of the players' positions, either recorded or live. It's a *handshake join*: the two streams flow through a row of worker threads from opposite ends, and are compared where they pass each other. The answers come out in time order, and are the same for any number of workers.

## Finding the players near each touch
In your project, run `stet add DIR football/handshake`, where DIR is this folder. Then write `trusted` at the end of the package's line in your package.stet. Stet asks that of any package that starts threads, and this one uses nothing else. Save this as src/main.stet, and run `stet run src/main.stet`.

    import football/handshake { Event, Limits }

    fn main() {
      touches = [Event { time: 1000, id: 9, x: 0, y: 0 }]
      samples = [
        Event { time: 900, id: 4, x: 30, y: 40 },
        Event { time: 950, id: 9, x: 3, y: 4 },
        Event { time: 1000, id: 4, x: 6, y: 8 },
        Event { time: 1000, id: 5, x: 900, y: 0 },  // This is too far away.
        Event { time: 1500, id: 6, x: 0, y: 0 },    // This is too long after.
      ]

      for report in handshake.join_players(touches, samples, Limits { time: 100, distance: 50 }) {
        Console.print("{report.total} players were near the touch at {report.touch.time}")
        for entry in report.entries {
          Console.print("player {entry.closest.id} came closest at {entry.closest.time}")
        }
      }
    }

It prints:

    2 players were near the touch at 1000
    player 9 came closest at 950
    player 4 came closest at 1000

A touch and a sample make a *pair* if they're within both limits. The time limit applies before and after the touch, and the distance is a straight line. Both limits are inclusive, and the units are yours. A player is a sample's id.

Every touch gets one `Report`, even if nobody was near it. The report has an `Entry` for each player who has a pair with that touch, nearest first and then by id. An entry is made from his paired samples alone. It has the `closest` one, its exact `squared_distance`, their `first_time` and `last_time`, and their `count`. Of equally close samples, the closest is the one nearest in time, then the earlier one, and then the one given first.

To list fewer players, pass a `Listing`, as in `listing: Listing { whom: :opponents, teams, at_most: 3 }`.
- `whom` is `:everyone` by default. `:others`, `:teammates` and `:opponents` leave out the toucher, whose id the touch has.
- `teams` maps each id to its team's number. An id that isn't there is nobody's teammate or opponent, and has none.
- `at_most` keeps the nearest few of the chosen players. A report's `total` is how many there were before that cut.

## The four calls
| | Two recorded lists | A live feed |
|-|-|-|
| A `Report` for each touch | `join_players` | `fold_players` |
| A `Pairing` for each touch | `join` | `fold` |

A `Pairing` has every sample that's paired with its touch. Touches and their samples come in time order, and events with equal times keep the order in which you gave them. `join` keeps about 24 bytes for each pair, so a dense match needs `fold` or reports.

Make each call from main's own task. Each takes `Options`, which set the number of `workers`, the batch sizes and the `room` for batches between workers. They never change the answers.

`workers` has to be from 1 to 254, and is 2 by default. `at_most` and the other options have to be at least 1, and the time limit and the allowance at least 0. A value outside its range panics.

## Live feeds
`fold_players` and `fold` call your `next` for chunks of events on one thread, until it returns none. They give each answer to your `add` on another, and return the total that it has built.

    import football/handshake { Chunk, Event, Limits }

    fn next_tick(edit tick: Int) -> Chunk? {
      if tick == 1000 { return none }
      tick += 1
      here = Event { time: tick, id: 7, x: 0, y: 0 }
      Chunk {
        touches: if tick % 100 == 50 { [here] } else { [] },
        samples: [here],
        no_touch_before: tick,
      }
    }

    fn main() {
      pairs = handshake.fold(
        Limits { time: 5, distance: 50 },
        open: () => 0,
        next: next_tick,
        initial: 0,
        add: (edit total, pairing) => { total += pairing.samples.size },
      )

      Console.print("{pairs} pairs")  // This prints "110 pairs".
    }

- A touch is *due* once no more samples within its time limit would be accepted. It comes out then, even while `next` waits. Chunks that come fast may first collect for about a millisecond.
- Events are kept until the other stream has passed them. While a stream is quiet, set `no_touch_before` or `no_sample_before`, which promise that later chunks have no earlier event. Otherwise the other stream piles up until memory runs out.
- A slow `add` holds `next` back. Up to `room` batches of `touch_batch` touches wait for it, and as many again between each two workers, so make those options smaller to save memory. A waiting pairing holds its pairs, and a waiting report holds only an entry for each nearby player.
- If `next` fails or a chunk is refused, `add` first gets just the touches that were due after the last accepted chunk, and the call then fails.

## Late samples
Each stream has to be in time order and keep its promises. Otherwise the call fails with an `OutOfOrder`, which has the `stream`, the event's `index` in it, its `time`, and the `earliest` time that would have been accepted.

If your sensors lag, pass an `allowance` to any of the calls. A sample is then accepted if it's at most that far behind the latest sample before it, and the answers are those of the same samples in time order. Touches and promises get no allowance. A live feed's samples are held for the allowance, and its touches come out that much later unless a promise settles them, so don't give far more than you need. A recording's allowance only decides what's refused.

## Stopping
A cancel, a deadline or a failure of `add` ends any call within about a second, whatever the limits and options. That holds even while a broken feed's due touches are coming out, and the call then ends with the stop and not with the feed's failure. `add` has had some first part of the answers, each of them whole. A slow `next` or `add` that never waits is called about twice more at most.

A few steps can't be interrupted. They only take longer than a second if they handle several gigabytes, as with a chunk or a touch's pairs that are larger than a dense match, or one report of millions of players.

## Speed
A *dense match* has 22 players and a ball that report 500 times a second, which makes 59 million samples and 1.1 million touches. These times are for making one up and joining it live, with 2 workers and a distance limit of 3 m. Each is the median of 21 runs on a busy shared Xeon with 4 cores, and the best runs were up to three times as fast. They need about 30 MB at most.

| Call | Time limit | Time |
|-|-|-|
| `fold` or `fold_players` | 0.25 s | 0.9 s |
| `fold_players` | 5 s | 2.1 s |
| `fold_players`, with samples up to 20 ms late | 0.25 s | 3.8 s |

Reports of sparse touches under a long time limit can be several times faster with `touch_batch: 1`. A recorded match that was thinned to 2,830 touches took 0.4 s that way at a limit of 30 s, and 3 s otherwise. For speed, also prefer centimeters to finer units, give chunks of a few thousand events, and don't use many more workers than you have cores.

To time it yourself, run `stet build bench/main.stet -o tmp/bench` and then `bench/all.sh tmp/bench players`. demo/main.stet builds in the same way, and prints who was near the ball in a made-up match.

## What's proved
These are proved of the code that ships, for all times, positions and limits, with any number of workers running in any order. They cover the chain from the *feeder*, which sends it the events, to the *reporter*, which hands over the answers.
- The reporter hands over one answer for each touch, in the order given, and has had them all by the end of the join.
- A pairing has every sample that's within both limits, once and in order, and no other.
- A report says just what its touch's pairs say, with the players chosen, ranked, cut and counted as above.
- A worker never drops a touch. It drops samples only if its neighbor has taken them, or no touch that's still to come could match them.
- Neither the feeder nor a worker sends a neighbor more batches than it has room for.
- A worker sends at most two copies of samples toward the reporter for each pair that it finds. That doesn't limit a join's total memory.
- The check of a chunk accepts it exactly when it keeps to time order, the allowance and the earlier promises. The check of a stream names its first late event. A part of a recording whose samples are out of order is never passed on as it is.
- Late samples are put in time order, with ties as they were given, and none is lost or repeated. A live feed's sample is held for that only while an earlier one could still come.
- Once the feeder is told that a feed has broken, it keeps exactly the touches that were due, and every sample that it was given.

pairs.stet and summaries.stet say what the right answers are, and proved.stet states the main rules. `stet prove` lists one assumption, that the distance tests in `test_candidates` and `follow` return. Two steps in `test_candidates` prove that they do.

## What's only tested
- Your arguments and all your events reach the proved code, once and in order, and its answers and refusals get back to you.
- The threads deliver each message to the right neighbor, in order.
- The chain never gets stuck or panics, and a touch comes out as soon as it's due.
- Expired samples are really dropped, a slow `add` holds `next` back, and waiting reports don't grow with their pairs.
- The right recordings are refused, a broken feed's failure waits for its due touches, and calls stop as described above.

The tests compare the package with the plain join in model.tests, on simulated threads that run in random orders. The scripts in test/ use real threads and whole matches. slow/stop_anywhere.stet, which you have to run by hand, times stops under any limits and options.

## Working on it
Check a change with `stet prove --thorough`, and then `stet test --thorough --scripts`. handshake.stet has the public calls, live.stet and recorded.stet bring their input, and threads.stet starts the chain. worker.stet explains the handshake, search.stet finds pairs, and tracks.stet finds players. Each module begins by saying what it's for.
