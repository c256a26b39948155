# Cafe Bandwidth Shaper
A library for C that chooses which queued packet leaves a shared internet line next. It shares the
line by station and then by flow, lets light flows go first, drops from queues that stay long, and
lowers the rate when delay builds upstream. Your program keeps the packets and the clock.

## Build it and try it
    stet release --lib c shaper.stet -o dist/c
    cc -O2 -iquote dist/c hosts/c/cafe.c dist/c/libshaper.a -pthread -o dist/cafe
    dist/cafe

That runs a small router ([hosts/c/cafe.c](hosts/c/cafe.c), the caller to start from) in a simulated
cafe. Ten stations play a game, one uploads over one connection and one over eight. Every 30 seconds
the line changes speed, and in the last phase the route gets longer.

               line   used   1 flow  8 flows  game lag  9 in 10   game
             Mbit/s      %   Mbit/s   Mbit/s        ms       ms  drops
    plain        10    100      0.8      8.7     286.5    315.2     10
    plain         3    100      0.3      2.3    1017.7   1054.5      5
    plain        16    100      1.9     13.7     174.7    197.1      8
    plain         8    100      0.7      6.9     375.9    394.8      0
    plain         8    100      0.8      6.8     338.5    394.4      1
    shaped       10     85      3.8      4.3       0.9     14.4      0
    shaped        3     96      1.2      1.3       3.7     21.0      0
    shaped       16     83      5.9      6.9       0.5     13.2      0
    shaped        8     95      3.4      3.8       1.4     17.6      0
    shaped        8     77      2.6      3.2       0.9     14.5      0

## Call it
```c
#include <stdio.h>
#include "shaper.h"

int main(void) {
  // 30 stations, on a line that varies from 2 to 20 Mbit/s.
  shaper_Settings settings = shaper_default_settings(30, 2000000, 20000000);
  shaper_ShaperOrBadSettings made = shaper_Shaper_new(&settings);
  if (made.kind != shaper_ShaperOrBadSettings_ok) return 1;

  int64_t now = 0;  // Microseconds, on a monotonic clock.
  for (uint64_t id = 0; id < 4; id++) {
    shaper_Packet packet = {.id = id, .station = 7, .flow = 443, .size = 1500};
    shaper_Arrival arrival = shaper_Shaper_enqueue(&made.ok, &packet, now);
    if (arrival.kind == shaper_Arrival_displaced) printf("drop %d\n", (int)arrival.displaced.id);
    else if (arrival.kind != shaper_Arrival_queued) printf("drop %d\n", (int)id);
  }

  for (shaper_Step step; (step = shaper_Shaper_next(&made.ok, now)).kind != shaper_Step_idle;) {
    if (step.kind == shaper_Step_send) printf("send %d at %d us\n", (int)step.send.id, (int)now);
    else if (step.kind == shaper_Step_drop) printf("drop %d\n", (int)step.drop.id);
    else now = step.wait_until;  // A real program sleeps until then, or until a packet arrives.
  }

  shaper_drop_Shaper(&made.ok);
}
```

| Call | When |
|-|-|
| `shaper_Shaper_enqueue` | A packet has arrived. Call `next` afterward. |
| `shaper_Shaper_next` | Until it says `wait_until` or `idle`, and again at the time that it gave. |
| `shaper_Shaper_report_round_trip` | A round trip has ended. Call `next` afterward. |
| `shaper_Shaper_rate` | To read the current rate, in bits per second. |
| `shaper_Shaper_discard` | At shutdown, until it has handed back every waiting packet. |

- **Report about 20 round trips a second,** such as pings that go straight to the modem. With fewer,
  the rate follows the line more slowly. While there are none it stays where it is, even in a probe.
- **Choose a `min_rate` that the line is seldom under.** While it is, the modem's queue fills and
  games lag. Once the line is back at 1.5 times `min_rate`, the shaper recovers within a minute.
- **On a jittery line, raise `delay_target`** from 15 ms to twice the jitter, or the rate stays low.
- **Number stations by something that a customer can't change,** such as a switch port, since each
  number gets a share.
- Use a shaper from one thread at a time. A time below 0 or above 2^62 stops the program, and so does
  running out of memory. The header, dist/c/shaper.h, describes each setting.

A packet costs about 0.1 µs in a cafe of 60 stations, and 1 to 2 µs in the floods of hosts/c/load.c.

## A queue or a longer route?
A full modem and a longer route both add a steady delay. The shaper takes it for a route, and then
checks. Whenever a server's baseline (the shortest of its recent round trips) moves by more than
half of `delay_target`, the shaper *probes* six times, 20 seconds apart. A probe holds `min_rate`
until round trips stop getting shorter, so **a delay that doesn't shrink at `min_rate` is a route.**

- **Its limit.** A spell's end shows as shorter round trips. If the route grows by just as much at
  that moment, and the spell had been steady for so long that the probes have stopped (100 seconds
  or more), the queue stays hidden until the baseline next moves.
- **A very large buffer can take over a minute to drain.** That's one of more than about 8 seconds
  at `min_rate`, which is 2 MB at 2 Mbit/s.
- **Its cost.** A probe that finds nothing lasts about 150 ms and a round trip, and then the rate is
  as it was. That costs about 1% of the line for those two minutes. A lone upload to a far server
  can lose half its speed for that time, since each probe may cost it a packet. A steady line is
  seldom probed.

## What's proved
These hold for any settings and any calls. The rules that span many calls are in proved.stet.
- **Order, and exactly once.** A queued packet joins the back of its flow. It leaves only from the
  front, in a call that hands it back to you, and nothing else is ever handed back.
- **Shares.** Over any time in which a station always has packets waiting, no other station is sent
  more than four full-size packets beyond it, however many flows either one opens.
- **Rate.** Over any run of calls, the bytes that are sent never exceed the burst plus what the rate
  allowed from moment to moment. The rate stays from `min_rate` to `max_rate`.
- **No needless waits.** `next` says `idle` only when nothing is queued. `wait_until` is the first
  microsecond at which the rate allows the packet whose turn it is.
- **Drops.** A valid packet is queued whenever its own station has room, and never displaces another
  station's. `next` only drops a packet that has more than a full packet's bytes behind it in its flow.
- **No panics,** unless a count of bytes or packets passes 2^56, apart from the stops named above.

## What's only tested
That light flows and stations go first, that a station's flows share its bytes evenly, when a long
queue loses packets, which flow a full queue drops from, that finished flows are forgotten, which
settings are refused, how the rate follows the line, and that it recovers after a bad spell or a
longer route. Those last two have only met simulated lines, as in tests/recovery.tests.
The C programs are only tested too, by test/hosts.sh.
