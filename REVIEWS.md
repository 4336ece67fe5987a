# Reviews

## 2027-01-07, at fd9df7d
**I found no bug.**

### What I tried
All of it ran on real threads, from callers that added the package as the README says. The README's four examples print what it says.
- **Answers.** 15,509 random games went through all four calls, and matched a model of my own in every pair, report and refusal. They had many ties, times, ids and positions at the ends of their types, allowances that were exact, one short and the largest, promises that were kept and broken, up to 110,000 samples, 1 to 254 workers, and the smallest and largest options.
- **A live feed on a pipe,** with late samples and promises. At each of 4,000 pauses, just the touches that were due had come out. A failure in `add` ended the call while `next` waited on the pipe.
- **Whole dense matches,** changing an argument at a time: a coarse clock, sparse or wild touches, odd ids, everyone on one spot and a stalled reader. With 20 ms of lag, one takes 2.3 s in chunks and 4.8 s a sample at a time.
- **Repeats.** 20,000 refused calls took no more memory than 200.

### For the owner to decide
README.md or NOTES.md names each of these gaps, so none is a bug, but each could hurt a user.
1. **Should a refusal first report the touches that were already due?** I gave `fold` the demo's match a frame at a time, with an allowance of 20 ms, and a sample at 60 s that was one tick too late. 13,731 touches were due by then. A fast `add` got them all, but one that waits 1 ms a call got 2,333. A live feed can't give the rest again.
2. **Should a stream that piles up be refused?** A dense match's samples, with no touches and no `no_touch_before`, took 1.4 GB, where the usual match takes 13 MB. So a ball sensor that dies fills memory without warning.
3. **Should a refusal's message mention the allowance?** The one above says "is at time 59979999, but they had reached 59980000". They had reached 60000000. A reader would think that the sample was 1 behind, when it was 20,001.
4. **May one very late sample slow a whole recording?** With the largest allowance, moving one sample's time from 5,000 s to 0 made `join_players` take 19 s and 4.4 GB. The match in order takes 0.3 s and 1.5 GB. With its samples given a player at a time, it took 49 s. The pair counts were the same.
5. **Should a deadline stop a worker within a batch?** With the largest time limit, on a dense match thinned to 2,697 touches, `fold_players` ended about 40 s after a deadline of 2 s. With time limits from 5 s to five minutes, the four calls that I stopped ended within 50 ms of theirs.
6. **Should room count players?** With a new id for every sample and a time limit of 5 s, ten minutes of play took 3.2 GB in `fold_players`, behind a reader that stalled for 5 s.

### Also noticed
Sparse touches under a long time limit are slower than the README's tables suggest. Both of these are for the thinned match, and the answers matched a plain loop's.
- At 30 s and 3 m, `join_players` takes about 2 s, as the plain loop does on one thread. With `touch_batch: 1` it takes 0.3 s.
- At 5 s and 130 m, `fold_players` takes 3 to 5 s, which is no better than summing up `fold`'s pairs yourself.

## 2027-01-07, a second review, at e8c7bcb
**I found no bug.**

### What I tried
I looked where the review above didn't, on real threads, from callers that added the package as the README says.
- **Races at the end of a call.** I made 118,525 calls of `fold` and `fold_players`, a third of them on one CPU. Most met a deadline, a cancel, a late sample, or a failure in `open`, `next` or `add`, often at the last chunk. None hung, panicked, failed for the wrong reason or returned a short total. `add` always had the first touches, in order, each with the right number of pairs.
- **Streams out of step.** 353 matches were each joined in five ways, and every touch had the same number of pairs in all five. Either stream was up to a whole match behind, promises were rare or missing, chunks were on both sides of the size that's gathered, and the units, options, allowance and call varied. The slowest run took 8 s.
- **A feed at the speed of play,** a sample at a time, with an allowance of 20 ms. Reports came at most 1.4 ms after they were due. With a time limit of 30 s, it was usually 3 ms and at most 54 ms.
- **A named pipe in, and a pipe out.** At each of 1,000 pauses, `add` had printed just the touches that were due.
- **The caller's setting.** A dense match has the same pair counts on one CPU, with `STET_CORES` at 1 or 64, and after `cores.at_most(1)`. A signal stops a busy join at once. A caller's own test can join, and a program that joins from other tasks is refused when it's built.
- **The demo and the bench.** I ran the demo at the ends of most of its settings, and bench/all.sh in both forms. Each load had one checksum, and about the README's times or better.

### For the owner to decide
These are numbered on from those above. None breaks a rule, but each could hurt a user.

7. **Should the README warn that `join` can't hold a dense match's pairs?** Its list takes 24 bytes a pair, and the README only sends people to `fold` for feeds that are live or too long to keep. The demo's match, recorded, took 9.7 GB at 0.25 s. At 5 s it needs about 60 GB, and was killed with no message at this machine's 24 GB. `fold` takes under 30 MB for either.
8. **Should a failure of `next` first report the touches that were due?** It's question 1, for a file that's cut short or a connection that drops, and it can lose touches even with a fast `add`. When `next` failed after 60 s of the demo's match, 13,731 were due. An `add` that only counts got 12,660 in one of three runs. One that waits 1 ms a call got 4 in one run, and 2,332 in another.
9. **Should a slow `add` that never waits hear of a cancel sooner?** NOTES.md allows about 64 more calls. With one that computes for 200 ms, a cancel at 1 s ended `fold` at 12.8 s.

### Also noticed
- `at_most: 0`, a negative time limit, and `workers` of 0 or 255 each panic in the caller, as their types say. The README doesn't give those ranges, as it does the allowance's.
- A long time limit is slow even when there are few pairs. At 60 s and a distance of 0, a dense match has 103,831 pairs and takes 7 s.
