# Cafe Bandwidth Shaper
This is a library for C that keeps games responsive on an internet cafe's shared line. It chooses which
queued packet leaves next. It shares the line evenly by station (a PC or a phone) and then by flow (a
connection), lets games and other light flows go first, and drops from queues that stay long. It also
lowers the sending rate when delay builds upstream. Your program keeps the packets and the clock.

## Set up a cafe
### Build it and call it
This proves and tests the library, which takes some minutes, and writes it to dist/c with its header.

```sh
stet release --lib c shaper.stet -o dist/c
```

Save this program as dist/example.c. It queues an upload and then a game's packet, and sends them all.

```c
#include <stdio.h>
#include "shaper.h"

static void offer(shaper_Shaper *shaper, shaper_Packet packet, int64_t now) {
  shaper_Arrival arrival = shaper_Shaper_enqueue(shaper, &packet, now);
  if (arrival.kind == shaper_Arrival_displaced) printf("drop %d\n", (int)arrival.displaced.id);
  else if (arrival.kind != shaper_Arrival_queued) printf("drop %d\n", (int)packet.id);
}

int main(void) {
  // There are 30 stations, on a line that varies from 2 to 20 Mbit/s.
  shaper_Settings settings = shaper_default_settings(30, 2000000, 20000000);
  shaper_ShaperOrBadSettings made = shaper_Shaper_new(&settings);
  if (made.kind != shaper_ShaperOrBadSettings_ok) return 1;
  shaper_Shaper *shaper = &made.ok;

  int64_t now = 0;  // Times are microseconds on a monotonic clock.
  for (uint64_t id = 1; id <= 4; id++) {
    offer(shaper, (shaper_Packet){.id = id, .station = 7, .flow = 443, .size = 1500}, now);
  }
  offer(shaper, (shaper_Packet){.id = 5, .station = 7, .flow = 27015, .size = 100, .is_marked = true}, now);

  for (shaper_Step step; (step = shaper_Shaper_next(shaper, now)).kind != shaper_Step_idle;) {
    if (step.kind == shaper_Step_send) printf("send %d at %d us\n", (int)step.send.id, (int)now);
    else if (step.kind == shaper_Step_drop) printf("drop %d\n", (int)step.drop.id);
    else now = step.wait_until;  // A real program sleeps until then, or until a packet arrives.
  }

  // Station 7's customer logs out, so anything that they left is dropped.
  for (shaper_PacketOrNone left; (left = shaper_Shaper_clear(shaper, 7)).is_some;) {
    printf("drop %d\n", (int)left.value.id);
  }

  shaper_drop_Shaper(shaper);
}
```

```sh
cc -O2 -iquote dist/c dist/example.c dist/c/libshaper.a -pthread -o dist/example
dist/example
```

It prints this. The game's packet goes first, and the rest leave as the rate allows.

```text
send 5 at 0 us
send 1 at 0 us
send 2 at 0 us
send 3 at 2344 us
send 4 at 8344 us
```

| Call | When to make it |
|-|-|
| `shaper_Shaper_enqueue` | Call it when a packet arrives. |
| `shaper_Shaper_report_round_trip` | Call it when a ping comes back. |
| `shaper_Shaper_clear` | Call it when a customer leaves, before you let the next one's packets in. Repeat it until none is left, even if nothing was waiting, since that last call starts the station afresh. |
| `shaper_Shaper_next` | Call it after any of those, and at the time that it last gave. Repeat it until it says `wait_until` or `idle`. |
| `shaper_Shaper_rate` | Call it to read the current rate, in bits per second. |
| `shaper_Shaper_discard` | Call it at shutdown, until it has handed back every waiting packet. |

Number stations by something that a customer can't change, such as a switch port, since each number gets
a share. Use a shaper from one thread at a time. A time below 0 or above 2^62 stops the program, and so
does running out of memory.

### Choose the settings
The header, dist/c/shaper.h, describes each setting.
- **Set `min_rate` well under the line's usual worst upload speed,** but high enough for everyone's
  games, since the rate sometimes dips to it. Leave `start_rate` at `min_rate`.
- **Set `max_rate` near the line's best upload speed,** and not to your network card's, since the
  default `burst` is one full packet and a millisecond at `max_rate`. At 1 Gbit/s that's 126 KB, which
  lagged a marked game on a 5 Mbit/s line by up to 161 ms. If `max_rate` has to be that high, set
  `burst` yourself.
- **Raise `burst` if your router wakes late.** It's the bytes that may leave at once, and should be one
  full packet plus what the line's best speed sends while you oversleep. Waking every 10 ms on a 10
  Mbit/s line needs 1,514 + 12,500 bytes, and with the default of 4,014 it used 24% of the line. Make it
  no larger, since games wait behind a burst in the modem. That one takes 37 ms if the line slows to 3
  Mbit/s.
- **On a jittery line, raise `delay_target`** from 15 ms to twice the jitter, or the rate stays low.
  Count the time that a full packet takes on the line as jitter.
- **Each station has two rooms,** for `queue_limit` ordinary packets (1,000 by default) and
  `game_queue_limit` game packets (100). Neither kind displaces the other.

### Ping some servers
Send about 20 pings a second, past the shaper's queue, to **two to four nearby servers** in turn. Every
server has to be beyond the line, since the modem's own quick answers would keep the rate from ever
falling. Report each ping that comes back, however late, and nothing for one that doesn't. A timeout of
a second is fine.

A server's *baseline* is the shortest of its recent round trips, and *delay* is what one takes beyond
that. A round trip is *late* if its delay is over `delay_target`. The rate falls while they stay late,
and rises while delay is low and the rate is in use. There are three special cases.
- A server is *prompt* if its latest round trip wasn't late and was reported under 250 ms ago. A queue
  on your line would delay every server, so late round trips don't cut the rate while any is prompt.
- After the first report, three seconds without one is a *silence*, and the rate falls to `min_rate`. A
  dead server looks just like a modem so full that every ping times out, and games come first.
- A full modem and a longer route both add a steady delay. So when a baseline moves by more than half of
  `delay_target`, the shaper *probes* six times. A probe holds `min_rate` until round trips stop getting
  shorter, and a delay that doesn't shrink then is taken for the route.

### Mark the games
Set `is_marked` on a game's packets, and they go before ordinary uploads, even those of their own PC. A
mark buys an earlier turn and not a larger share, so it's safe to mark by port. Don't mark a game's
downloads, video streams or uploads, which would use up the lead and the allowance that the game needs.
- Mark all of a flow. It's a *game flow* if the packet that found it empty was marked, and is otherwise
  *ordinary*. It stays so until it's next empty.
- Within a station, game packets go first while its *allowance* is above zero. That's four full packets'
  bytes whenever no ordinary packet is waiting there. Otherwise each game byte uses one, and each
  ordinary byte gives three back, up to those four packets.
- On the line, a station whose next packet is a game packet has a *lead*, and counts as having been sent
  four full packets fewer. It uses that up by getting ahead of stations that are waiting, and earns it
  back as they're served.

### Try a whole router
[hosts/c/router.h](hosts/c/router.h) is a small router to start yours from, and hosts/c/cafe.c runs it
in a simulated cafe. Ten stations play a marked game, one uploads over one connection, and one uploads
over eight while it plays too. The line changes speed every 30 seconds, and in the last phase the route
gets longer.

```sh
cc -O2 -iquote dist/c hosts/c/cafe.c dist/c/libshaper.a -pthread -o dist/cafe
dist/cafe
```

```text
           line   used   1 flow  8 flows  game lag  9 in 10   game  uploader's
         Mbit/s      %   Mbit/s   Mbit/s        ms       ms  drops     lag, ms
plain        10    100      1.2      8.4     273.2    313.7      6       273.1
plain         3    100      0.4      2.2    1016.6   1057.3     14      1016.5
plain        16    100      2.1     13.5     178.6    197.1      0       178.5
plain         8    100      0.7      6.9     362.4    394.6     11       362.4
plain         8    100      0.8      6.7     331.3    393.6      5       331.0
shaped       10     85      3.8      4.3       0.9     14.9      0         0.9
shaped        3     96      1.2      1.3       3.6     19.0      0         3.6
shaped       16     82      5.8      6.9       0.5     13.8      0         0.5
shaped        8     94      3.4      3.8       1.3     17.0      0         1.3
shaped        8     74      2.4      3.1       0.7     11.1      0         0.7
```

## Limits
### Games
- **A game gets no more than its station's share,** which is the rate divided by the busy stations. Past
  that it lags and loses packets, or past three quarters of it if its PC also uploads. Keep games under
  half of a share, which is only 33 kbit/s for 30 stations at 2 Mbit/s.
- **A run of short flows counts as one long flow, and its share comes before a light flow's turn.** So a
  flow that follows a finished one can wait for a round or two of its PC's uploads, if it's new or has
  packets over a third of `max_packet_size`. That catches a name lookup, and a game with only an
  occasional large packet too. On a PC that was browsing beside 30 uploads, with one game packet in
  fifty at 700 bytes, a tenth of that game's packets waited a quarter of a second or more. **Marking the
  game avoids it.** Marked, they waited about a millisecond at most.
- **Short flows that reuse their numbers and begin with small packets can look like games.** Such a run
  can get more than one flow's share, though each upload keeps at least half of its own. If all its
  packets are small, a game that arrives in one of its pauses is sometimes taken for its next flow, and
  waits as above.
- **An upload that has just started counts as light.** When 30 stations start together at 2 Mbit/s, an
  unmarked game waits once for about 160 ms.
- **Marked uploads that start together each get their lead,** and every game may wait once behind them.
  When 20 of 30 stations did that at 2 Mbit/s, a marked game waited up to 0.22 seconds, or 0.35 on an
  uploading PC, and an unmarked one 0.7. With 28, an unmarked one waited a second and lost a packet.
- **Those uploads can also use up the allowance of a game on an uploading PC,** which then waits once
  behind ordinary packets. With 20 of 30, that takes a game at over 40% of its share. It takes about 30%
  if a third of the busy PCs keep logging out and restarting marked uploads, even if that's just one PC.

### Shares
- **A share that a lone upload leaves unused goes to the others,** and each drop slows it until its
  queue empties. Beside a station with 30 uploads, it gets 86% to 100% as much on a 30 ms route, and 60%
  to 85% on one of 150 ms. Marking some or all of those 30 got their station up to 4% more.
- **A lone marked upload that leaves the line idle starts again with a new lead.** So if it keeps just
  one packet waiting, each of another PC's packets may wait behind four of its own. A PC that paused for
  10 ms between packets got five eighths of what it did with no marks.
- **A new customer can pay for the last one,** since logging out mustn't earn a larger share. On a busy
  line, a cleared station may get only part of a fresh start, or none if it keeps being cleared. If it's
  idle, it makes up the rest in about six rounds of the others, which is 0.3 seconds for twenty PCs at 5
  Mbit/s. There, its second packet can be 46 ms late, or its first 0.18 seconds if the last customer and
  others marked uploads.
- **A queue of flows with up to three packets each isn't dropped from** until it's full. With 1,000 full
  packets queued that way and a share of 250 kbit/s, the last waits 48 seconds. A PC that floods
  one-packet flows has its own game's packets refused, unless they're marked and the flood isn't.

### The line
- **While the line is under 1.1 times `min_rate`,** the modem may stay full, so games lag and shares are
  lost. Once it's back at 1.5 times, the shaper recovers within a minute. In between, add the time that
  the line's spare speed takes to drain the modem. The next three limits are the exceptions.
- **A modem that holds over 8 seconds at `min_rate` can take longer.** After a fall from 20 to 3 Mbit/s,
  games lagged for under ten seconds behind 400 KB, for 45 behind 2 MB and for about 80 behind 8 MB.
- **A change of route can hide a queue** until a baseline next moves, which may be never. The route has
  to shrink by just the queue's delay as it forms, or grow by that as the line comes back after 100
  steady seconds or more.
- **A shaper that has never had a report keeps `start_rate`.** If that's above the line's speed and the
  modem is already full, no ping may ever beat its timeout, and games lag for good.
- **Lost packets aren't reported,** so the modem has to hold well over `delay_target` of packets. A
  smaller one overflows before any round trip is late, and games lose packets.
- **Delay on the way back cuts the upload rate too.** With up to 60 ms added to every reply at random,
  as a busy download might, a fifth of a 10 Mbit/s line was used. Treat it as jitter.
- **The rate follows the line more slowly** with fewer pings, routes of over 150 ms or more servers. The
  first cut comes 50 ms later with four servers, and 100 ms later with five or more. Nine in ten game
  packets lagged by under 17 ms with up to three, 18 ms with four and 24 ms with eight.
- **Erratic servers hold the rate down unless a steady one is heard every 250 ms,** which one of eight
  isn't. With one steady server of three or four, about 95% of the line was used. If all your servers
  die, uploads crawl at `min_rate`.
- **Probes cost about 1% of the line for two minutes,** though a steady line is seldom probed. One that
  finds nothing lasts about 150 ms and a round trip, or 270 ms more after a baseline has fallen. Each
  may cost a lone upload a packet, which can halve its speed to a far server.
- **A clock that steps back stops the line until it has caught up.** After one call whose time is an
  hour ahead, `next` says to wait an hour.

### Speed
A packet costs 0.1 to 0.4 µs in a cafe of 60 stations, and up to 6 µs in the floods of hosts/c/load.c. A
flood of many flows costs more as `queue_limit` grows, about 12 µs a packet at 10,000. Clearing 1,000
packets takes about 0.2 ms, plus time for each station in use, which is about 2 ms for 65,535.

## What's proved
These hold for any settings and any calls. The claims are in shaper.stet, proved.stet, marking.stet and
steering.stet, and `stet prove` checks them.
- **Each flow keeps its order, and each packet comes back exactly once.** A queued packet joins the back
  of its flow. It leaves only from the front, in a call that hands it back with its mark, and nothing
  else is handed back.
- **Stations share evenly.** While a station always has packets waiting, no other is sent more than
  twelve full packets beyond it, whatever either one marks, however many flows it opens and however
  often it's cleared. That's four if neither has ever marked a packet.
- **Flows share evenly.** While two flows of one kind at a station always have packets waiting, from
  when one has had a turn, the other is sent no more than two full packets beyond it.
- **A light station goes first.** Say that an uploader always has packets waiting. Another station earns
  credit for each byte that the uploader is sent, and spends it on each of its own. It starts two full
  packets short (six if it has marked any), and can save one at most. While it's in credit, its packets
  go before that uploader's ordinary ones.
- **Marked uploads wait their turn.** If two or more stations always have a game packet next, the same
  goes for all of their packets, except that the other station starts six full packets short (ten if it
  has marked any).
- **Kinds and allowances follow the rules [above](#mark-the-games).** The packet that's sent is of the
  kind that the allowance calls for, from the station that's furthest behind once leads are counted. A
  station that has its whole lead keeps it while it's alone on the line.
- **A steady marked game goes first.** Say that a player starts with its whole lead and allowance, and
  that an uploader which marks nothing always has packets waiting. Say too that over any time, the
  player's games are sent less than half of what that uploader is, plus three quarters of a full packet.
  Then they go before that uploader's packets, and before the ordinary ones of their own PC.
- **Games leave their PC a quarter.** While a station always has ordinary packets waiting, its games are
  sent no more than three times as much as those, plus five full packets.
- **Clearing hands back only that station's packets,** and says that none is left just when that's so.
  From then on, nothing that it offered before is sent. It has a new station's flows and allowance, and
  a new one's place if nobody is waiting. The rate and the other stations' packets don't change, and
  nothing does if the station doesn't exist.
- **Only a full room or a long queue loses packets.** A valid packet is queued whenever its room has
  space. If not, it displaces the oldest packet of that room's longest flow, and is refused only if each
  flow has just one. `next` only drops a packet that has more than a full packet's bytes behind it in
  its flow.
- **The rate is kept.** The bytes that are sent never exceed the burst plus what the rate allowed from
  moment to moment. The rate stays from `min_rate` to `max_rate`.
- **Nothing waits needlessly.** `next` says `idle` only when nothing is queued. `wait_until` is the
  first microsecond at which the rate allows the packet whose turn it is. If your next call is `next` at
  that time, the packet is handed back, even if a silence has begun. If you ask sooner in a silence, you
  may be given a later time.
- **A silence holds the rate at `min_rate`,** from the first `next` in it until the next report, and a
  probe can't bring the old rate back. At any other time, only a report changes the rate.
- **Settings are refused just when the header says,** and no call changes them. A call whose clock has
  stepped back does what it would have at the latest time so far.
- **Nothing panics** unless a count of bytes or packets passes 2^56, apart from the two stops named
  above.

The rest say how the rate answers your reports, and not what a real line does in return. The first two
leave out round trips that left before the last cut.
- **It falls.** Six late round trips in a row, from any servers, cut it by a tenth or more, or to
  `min_rate`. They have to be 25 ms or more apart, with a delay that isn't falling, and with no other
  server prompt as they're reported.
- **It rises.** Say that there's no probe or silence, that every delay is at most half of
  `delay_target`, and that three quarters of the rate is used between reports. Then it rises by 0.5% or
  more, or to `max_rate`, by the first report after 200 ms plus the longest gap between reports.
- **A prompt server holds it up.** While there's one, no report lowers it, except by beginning a probe
  or during one.
- **A longer route is learned.** If a server is reported at least once a second, then after 41 seconds
  its baseline is no shorter than its shortest round trip in that time.
- **Probes are 20 seconds or more apart, and with just one server they end.** Say that it's reported at
  least once a second, and its round trips have stayed within half of `delay_target` of each other for
  41 seconds. While they still do, no probe lasts longer than 3 round trips, 17 gaps between reports and
  48 times `delay_target`. That's 1.7 seconds with the defaults, a 30 ms route and 20 pings a second.
  The 48 is 12 if the baseline hasn't fallen by more than half of `delay_target` since the last probe
  ended.

## What's only tested
`stet test --scripts` runs these, along with the C programs and this page's examples.
- **Random calls are checked against a plain record** (tests/model.tests). That covers when a long queue
  loses packets, that a light flow goes first unless it follows a finished one, and that a few flows
  share evenly before their first turn or across a rest.
- **Drawn runs of short flows** (tests/short_flows.tests) get about what each upload on their PC does.
  They cost a game there no packet and a turn or two at most, within the [limits](#games) above.
- **Drawn unmarked floods** (tests/marks.tests) that start, stop and are cleared never go before a
  steady marked game under half of its share, or cost it a packet.
- **Beside one to twenty marked uploads** (tests/marked_uploads.tests), a PC that pauses is sent nine
  tenths or more of what it is with no marks, less one packet's time for each pause. A game doesn't wait
  once they've had their leads.
- **After one clearing on a busy line** (tests/clearing.tests), the new customer's first packet goes
  before the unmarked uploads.
- **Simulated lines** show that games are quick and the line is used as its speed changes
  (tests/tracking.tests), a minute after a bad spell or a longer route (tests/recovery.tests), and
  beside erratic servers (tests/servers.tests). They also test that a baseline stays low enough for a
  queue to appear as delay, that probes end with two or more servers, and that a very low rate rises.
- **Examples** cover the rest. That includes when a lead is earned back, when finished flows are
  forgotten, what a burst lets out, which reason is given for bad settings, when a probe begins, and the
  exact size and time of each cut and raise.
