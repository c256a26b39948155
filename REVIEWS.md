# Reviews
Each is of the commit that it names. Both bugs below have been fixed since, and so has the gap on erratic
servers. The owner settled the other gaps as built, and README.md gives their limits.

## 2027-01-09, of 6526b60
A second look at the same code, where the review below didn't go. I found one new bug. That review's
bug is still there, with the same figures. Everything was seen from C, against `stet build --lib c`.

### Bug: when all the busy PCs mark their uploads, they take an unmarked PC's share and delay its game
**Input.** Use `default_settings(30, 5000000, 5000000)` and report nothing. Call `next` after each
offer and at each time that it gives. Count what's sent from 30 to 90 seconds.
- Stations 1 to 9 start a second apart. Each keeps two packets of 1,500 bytes waiting in one flow,
  **all marked.** They never stop, and nobody is cleared.
- Station 0 offers one unmarked packet of 1,500 bytes, and the next 10 ms after each has left. A round
  of all ten takes 24 ms, so it's always back in time for its turn.

**The right answer.** Each station is sent about 2,500 packets, as with no marks. Rule 1 in NOTES.md
says that marking "never earns a station a larger share". README.md says that a mark "buys an earlier
turn and not a larger share", and that a marked flow over its share "uses up its lead, and then waits
its turn like an upload". Its limit on marked uploads is for ones that start together, which these don't.
The proved bound on shares isn't broken, since it leaves out a station whose queue is ever empty.

**What it did.** Station 0 got about a quarter of its share, and those that marked got the rest.

| Uploaders | How many mark | Packets sent for station 0 | For each uploader |
|-|-|-|-|
| 9 | none, or 8 | 2,500 | 2,500 |
| 9 | 9 | 676 | 2,703 |
| 4 | none, or 3 | 5,000 | 5,000 |
| 4 | 4 | 1,470 | 5,883 |
| 2 | none, or 1 | 5,000 | 10,000 |
| 2 | 2 | 2,778 | 11,111 |

- **An upload that halves its window on loss suffers too.** I simulated a 10 Mbit/s line with a 150 ms
  route, and rates from 2 to 20 Mbit/s. Beside ten PCs of four uploads each, a lone upload got 815 kbit/s,
  and 504 once they marked theirs. Beside two such PCs it fell from 2,650 to 1,950, and each of them
  gained 10%. README.md says that marking "gains next to nothing", which held beside one.
- **An unmarked game lags for as long as those uploads last,** though SPEC.md "lets light flows go
  first". In the input above, let station 0 send only 100 bytes every 20 ms, from 30 seconds on. Beside
  ten marked uploaders, its median wait was 37 ms. Beside twenty at 2 Mbit/s, it was 132 ms, the longest
  was 461 ms, and 6 of 3,000 packets were dropped. If even one uploader didn't mark, or if the game was
  marked too, it never waited over 0.1 ms.

### Gaps, for the owner to decide
These add to the nine below. Rates are from 2 to 20 Mbit/s unless one is given.
1. **A few erratic servers hold the rate down, though the others show no queue.** I added up to 100 ms at
   random to some servers' replies, and pinged them in turn. With two of three erratic, three of four, or
   four neighbors of eight, a fifth of a 10 Mbit/s line was used. With one of two, 97% was. That follows
   NOTES.md's rule on three late round trips, but README.md doesn't warn that more servers can be worse.
2. **The default burst lets bursts lag games when `max_rate` is far above the line's speed.** On a line
   of 5 Mbit/s, one PC sent 100 KB each second. With `max_rate` at 1 Gbit/s, a tenth of a marked game's
   packets lagged by 58 ms or more, and one by 137 ms. At 100 Mbit/s, none lagged by over 20 ms.
3. **A caller with a coarse timer loses most of the line.** Calling every 5 ms used 49% of 10 Mbit/s,
   and every 10 ms used 24%. The header says to raise `burst` for that, but README.md doesn't.
4. **A very large modem buffer does outlast rule 8's minute,** as README.md says. It takes a sender that
   ignores loss. After a fall from 20 to 3 Mbit/s with no ping timeout, games lagged for 32 s with 2 MB,
   52 s with 4 MB and 84 s with 8 MB. The rule in NOTES.md has no such exception.

### What else I tried, and found right
- The ticket's "if I never clear a station, every answer is as today". 20 million random calls gave the
  same answers as b379f62 does.
- One shaper that was made, filled, emptied and freed on four different threads, under a lock and with
  clearings. All 50 million packets came back once, the heap stayed under 7 MB, and Valgrind found no
  error or leak in a run of 100,000.
- 3,000 simulated bad spells with `min_rate` down to 128 kbit/s, jitter of up to 50 ms and a
  `delay_target` to suit. Customers sent in bursts, with a fixed window, or steadily at about the line's
  speed. A minute later, the median lag was within 1.5 times `delay_target`, and no game packet was lost.
- Rule 11, in 3,000 drawn cafes with long marked uploads and bursts of ordinary ones. No steady marked
  game was overtaken by an ordinary packet, or lost one of its own.
- Routes that changed by up to 40 ms every 15 to 60 seconds, and the loss of up to 90% of pings. At
  least 81% of the line was used, and no game packet was lost.
- README.md's `stet release` passes on a copy, and the cafe then prints its table. I didn't run the gate.

## 2027-01-09, of 4421e16
I found one bug. Everything below was seen from C, against `stet build --lib c`.

### Bug: short connections, one after another, starve the other flows of their PC
**Input.** Use `default_settings(10, 5000000, 5000000)`, report nothing and mark nothing. Call `next`
after each offer and at each time that it gives, for 60 seconds.
- Stations 1 to 9 each keep two packets of 1,500 bytes waiting in one flow. So a share is 500 kbit/s.
- Station 0 plays: 100 bytes every 20 ms in flow 1, which is 40 kbit/s.
- Station 0 also keeps just one packet of 1,500 bytes waiting. Whenever that comes back, it offers
  another **with a new flow number** (2, 3, 4 and so on).

**The right answer.** The game waits for its PC's turn, about 24 ms, and loses nothing. Its PC never
has more than two flows waiting, and the game uses a sixth of a flow's share. SPEC.md shares "by station
and then by flow" and "lets light flows go first". NOTES.md says that a light flow "goes first among its
station's flows of its kind", and earns that back "as the others are served". It allows an exception of
"a turn". README.md's limit on floods doesn't apply, since the queue is never near full.

**What it did.** It dropped three quarters of the game's packets, and sent the rest seconds late.

| Station 0's other packets | Game packets sent, of 3,000 | Dropped | Median wait | Longest |
|-|-|-|-|-|
| All in one flow, for comparison | 3,000 | 0 | 11 ms | 42 ms |
| One in each new flow | 561 | 2,305 | 1.6 s | 2.9 s |
| Two in each new flow, offered together | 303 | 2,534 | 3.1 s | 6.0 s |

- If the game and the new flows are all marked, it's as bad: 561 are sent. Marking only the game cures it.
- With twenty busy PCs, and two flows of three packets at a time, the game loses 315 and waits 0.4 s.
- An upload is starved too. In the game's place, one that always has packets waiting is sent 38, while
  the new flows are sent 2,462. If those keep one flow number, each is sent 1,250.

### Known gaps, for the owner to decide
README.md or NOTES.md names each of these, apart from the last. Rates are from 2 to 20 Mbit/s unless
one is given.
1. **A queue of short flows is never dropped from.** README.md says so of one-packet flows, and it's
   true of two and three as well. With 1,000 full packets queued that way and a share of 250 kbit/s,
   none was dropped and the last waited 48 s. SPEC.md asks for drops from queues that stay long.
2. **Marked uploads that start together hold up every game.** When 20 of 30 stations did so at 2 Mbit/s,
   a marked game under half of its share waited up to 0.12 s, or 0.24 s on an uploading PC, and an
   unmarked one 0.6 s. With 28, an unmarked one waited 0.8 s and lost a packet.
3. **A new customer can pay for the last one** (the open question in NOTES.md). Twenty PCs upload at
   5 Mbit/s, and one is cleared, once. If it and three others had marked their uploads, the new customer's
   first unmarked packet left up to 182 ms later than a never-used station's would. With no marks, the
   first was on time and the second up to 46 ms late. After 0.3 s of idling, there was no difference.
4. **A queue can stay hidden for good.** After 200 s at 1.5 Mbit/s with a 64 KB modem, the line went to
   3 Mbit/s just as the route grew by 170 ms. Ten minutes later, games still lagged by 167 ms. It takes
   a coincidence, but rule 8 in NOTES.md has no such exception.
5. **Some settings leave games lagging for good.** With a 400 KB modem, they lagged by 1.7 s on a line
   of 1.9 Mbit/s. They lagged by 1 s on one of 3 Mbit/s, with `start_rate` at 20 and no ping answered.
6. **A small modem loses game packets.** One of 16 KB at 10 Mbit/s lost 4 in 3,600.
7. **If every server dies,** a fifth of a 10 Mbit/s line is used.
8. **A clock that steps back stops the line.** After one call that was an hour ahead, `next` said to
   wait an hour.
9. **Delay on the way back cuts the upload rate too.** With up to 60 ms added to each reply at random,
   as a busy download might, a fifth of a 10 Mbit/s line was used. README.md mentions only jitter.

### What else I tried, and found right
- 80 million random calls against a plain record, with partial clearings, extreme settings, sizes,
  round trips and times, and a clock that steps back. No packet was lost, repeated or changed, none
  overtook its flow, and nothing panicked. Valgrind found no error or leak in 400,000 of them.
- 4,800 simulated bad spells, with two to eight servers that were pinged in turn or together. Some had
  a dead or erratic server, or routes that changed separately. A minute later, the median lag was always
  under 15 ms, no game packet was lost, and 80% or more of the line was used.
- Rates from 1 Mbit/s to 1 Gbit/s, and modems of up to 4 MB, recovered within a minute too. Those
  uploads slowed down on loss, and I didn't reproduce README.md's limit on very large buffers.
- Flow numbers that differ only in their high bits cost little more. Clearing 100,000 flows took 54 ms
  at most.
- README.md's first example runs, and the cafe prints its table. I didn't run `stet release` or the gate.
