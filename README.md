# Cafe Bandwidth Shaper
A library for C that chooses which queued packet leaves a shared internet line next. It shares the
line by station and then by flow, lets marked games and light flows go first, drops from queues that
stay long, and lowers the rate when delay builds upstream. Your program keeps the packets and the clock.

## Build it and try it
    stet release --lib c shaper.stet -o dist/c
    cc -O2 -iquote dist/c hosts/c/cafe.c dist/c/libshaper.a -pthread -o dist/cafe
    dist/cafe

That runs a small router ([hosts/c/cafe.c](hosts/c/cafe.c), the caller to start from) in a simulated
cafe. Ten stations play a game, one uploads over one connection, and one over eight while it plays too.
The router marks the games by their port, and pings two servers. Every 30 seconds the line changes
speed, and in the last phase the route gets longer.

               line   used   1 flow  8 flows  game lag  9 in 10   game  uploader's
             Mbit/s      %   Mbit/s   Mbit/s        ms       ms  drops     lag, ms
    plain        10    100      1.2      8.4     273.2    313.7      6       273.1
    plain         3    100      0.4      2.2    1016.6   1057.3     14      1016.5
    plain        16    100      2.1     13.5     178.6    197.1      0       178.5
    plain         8    100      0.7      6.9     362.4    394.6     11       362.4
    plain         8    100      0.8      6.7     331.3    393.6      5       331.0
    shaped       10     85      3.8      4.3       0.9     14.9      0         0.9
    shaped        3     96      1.2      1.3       3.6     19.0      0         3.6
    shaped       16     82      5.8      6.9       0.5     13.8      0         0.5
    shaped        8     94      3.4      3.8       1.3     17.0      0         1.3
    shaped        8     74      2.4      3.1       0.7     11.1      0         0.7

## Call it
```c
#include <stdio.h>
#include "shaper.h"

int main(void) {
  // 30 stations, on a line that varies from 2 to 20 Mbit/s.
  shaper_Settings settings = shaper_default_settings(30, 2000000, 20000000);
  shaper_ShaperOrBadSettings made = shaper_Shaper_new(&settings);
  if (made.kind != shaper_ShaperOrBadSettings_ok) return 1;

  int64_t now = 0;  // Microseconds, on a monotonic clock.
  for (uint64_t id = 0; id < 4; id++) {
    shaper_Packet packet = {.id = id, .station = 7, .flow = 443, .size = 1500};
    shaper_Arrival arrival = shaper_Shaper_enqueue(&made.ok, &packet, now);
    if (arrival.kind == shaper_Arrival_displaced) printf("drop %d\n", (int)arrival.displaced.id);
    else if (arrival.kind != shaper_Arrival_queued) printf("drop %d\n", (int)id);
  }

  for (shaper_Step step; (step = shaper_Shaper_next(&made.ok, now)).kind != shaper_Step_idle;) {
    if (step.kind == shaper_Step_send) printf("send %d at %d us\n", (int)step.send.id, (int)now);
    else if (step.kind == shaper_Step_drop) printf("drop %d\n", (int)step.drop.id);
    else now = step.wait_until;  // A real program sleeps until then, or until a packet arrives.
  }

  shaper_drop_Shaper(&made.ok);
}
```

| Call | When |
|-|-|
| `shaper_Shaper_enqueue` | A packet has arrived. Call `next` afterward. |
| `shaper_Shaper_next` | Until it says `wait_until` or `idle`, and again at the time that it gave. |
| `shaper_Shaper_report_round_trip` | A round trip has ended. Call `next` afterward. |
| `shaper_Shaper_rate` | To read the current rate, in bits per second. |
| `shaper_Shaper_clear` | A customer has left. Until it has [handed back](#clearing-a-station) all that station's packets. Call `next` afterward. |
| `shaper_Shaper_discard` | At shutdown, until it has handed back every waiting packet. |

- **Report about 20 round trips a second,** such as pings that skip the shaper's queue, to **two to
  four** nearby servers in turn. With fewer pings, [more servers](#when-only-some-servers-are-late) or routes
  of over 150 ms, the rate follows the line more slowly.
- **Every server has to be beyond the line.** Don't ping the modem itself, since its quick answers
  would keep the rate from ever falling.
- **Pings may time out.** Report each one that comes back, however late, and nothing for one that
  doesn't. A timeout of a second is fine, since the shaper [slows down](#when-pings-stop) if they
  all stop.
- **Choose a `min_rate` that's well under the line's usual worst.** While the line is under 1.1 times
  `min_rate`, the modem's queue may stay full, so games lag and shares are lost. Once it's back at 1.5
  times, the shaper recovers within a minute, [except](#a-queue-or-a-longer-route) behind a very large
  buffer or when a change of route hides the queue. In between, add the time that the line's spare speed
  takes to drain the modem. Leave it high enough for everyone's games, since the rate dips to it when
  a route gets longer.
- **Choose `max_rate` and `burst` together,** as [below](#choosing-max_rate-and-burst).
- **On a jittery line, raise `delay_target`** from 15 ms to twice the jitter, or the rate stays low.
  Count the time that a full packet takes on the line as jitter.
- **Number stations by something that a customer can't change,** such as a switch port, since each
  number gets a share.
- Use a shaper from one thread at a time. A time below 0 or above 2^62 stops the program, and so does
  running out of memory. The header, dist/c/shaper.h, describes each setting.

Depending on the machine, a packet costs 0.1 to 0.4 µs in a cafe of 60 stations, and 1 to 6 µs in the
floods of hosts/c/load.c, marked or not. A flood of many flows costs more as `queue_limit` grows,
about 12 µs a packet at 10,000.

## Choosing `max_rate` and `burst`
`burst` is the bytes that may leave at once, and the most that a pause saves up. `default_settings` makes
it one full packet and a millisecond at `max_rate`. That suits a router that wakes on time, with a
`max_rate` near the line's speed.

- **Set `max_rate` near the line's best upload speed,** and not to your network card's. A burst goes
  straight to the modem, where even marked games wait behind it. At 1 Gbit/s the default is 126 KB, which
  takes a 5 Mbit/s line 200 ms, and a marked game there lagged by up to 161 ms. If `max_rate` has to be that
  high, set `burst` yourself.
- **Set `burst` to one full packet, plus what the line's best speed sends while your router oversleeps.**
  That's the bits per second, times the seconds by which it may wake late, divided by 8. A router that
  wakes every 10 ms on a 10 Mbit/s line needs 1,514 + 12,500 bytes. With the default for 20 Mbit/s, which
  is 4,014, it used 24% of that line.
- **Make it no larger than that.** A burst can lag games by the time that it takes on the line, which is
  37 ms for those 14,014 bytes if the line slows to 3 Mbit/s. If that's too much, wake more often.

## Marking games
Set `is_marked` on a packet, and it goes before ordinary uploads, even those of its own PC. **A mark
buys an earlier turn and not a larger share,** so it's safe to mark by port.

- **Mark what's small, steady and in a hurry,** such as a game's own traffic. Don't mark its downloads,
  video streams or uploads. They'd use up the lead and the allowance that the PC's game needs.
- **Mark all of a flow.** It's a *game flow* if the packet that found it empty was marked, and is
  otherwise *ordinary*. It stays so until it's next empty. Each packet comes back with its own mark.
- **Within a station,** game packets go first while its *allowance* is above zero. That's four full
  packets' bytes whenever no ordinary packet is waiting there. Otherwise each game byte uses one, and
  each ordinary byte gives three back.
- **On the line,** a station whose next packet is a game packet has a *lead*, and counts as having been
  sent four full packets fewer. It uses that up by getting ahead of stations that are waiting, and
  earns it back as they're served. Its uploads pay for its games. Marked uploads use their leads once,
  and then wait their turn, even if every busy PC marks.
- **Game packets have their own room,** of `game_queue_limit` packets at each station (100 by default).
  `queue_limit` is for ordinary packets, and neither kind displaces the other.
- **A game that needs more than its station's share doesn't get it.** It uses up its lead, and then
  waits its turn like an upload. Its queue grows, so it lags and loses packets. If its PC is also
  uploading, that begins at three quarters of the share. Keep games under half of a share, which is the
  rate divided by the busy stations. With 30 of them at 2 Mbit/s, half is only 33 kbit/s.

## Clearing a station
**Clear a station when its timer runs out or its customer logs out,** before you let the next one's
packets in. Otherwise they wait behind whatever was left.

```c
for (shaper_PacketOrNone left; (left = shaper_Shaper_clear(&shaper, 7)).is_some;) {
  printf("drop %d\n", (int)left.value.id);
}
```

- **Ask until none is left, even if nothing was waiting.** It's that last call which starts the station
  afresh: it's light, it has its whole lead and allowance, and its flows are forgotten.
- **Then call `next`,** since another packet may be due sooner than the time that you were given.
- Packets come back with their marks, and oldest first within a flow. Other stations keep theirs, and
  the rate and what's been learned about the line stay as they were. A station that doesn't exist has
  none left.
- **Logging out doesn't earn a larger share.** While others are waiting, a station is put back only so
  far that it can't get more than four full packets beyond them, or twelve with marks. If the last
  customer was using a whole share up to that moment, the new one may start with part of a fresh start,
  and with none if the station keeps being cleared. An idle station makes up the rest while the
  others are sent about six full packets each, which is 0.3 seconds for twenty PCs at 5 Mbit/s.
- **So a new customer can pay for the last one.** With those twenty PCs, if the last customer and some
  others had marked their uploads, the new one's first packet can wait 0.18 seconds. With no marks, the first
  is on time and the second can be 46 ms late.

Clearing 1,000 packets takes about 0.2 ms. It also takes time in proportion to the stations in use,
about 2 ms when all of 65,535 are waiting.

## Limits
- **Lost packets aren't reported.** The modem has to hold well over `delay_target` of packets. A
  smaller one overflows before any round trip is late, so the rate isn't cut and games lose packets.
- **Delay on the way back cuts the upload rate too,** since a round trip can't say which way was slow. With
  up to 60 ms added to every reply at random, as a busy download might, a fifth of a 10 Mbit/s line was used.
  Treat it as jitter, and raise `delay_target`.
- **A clock that steps back stops the line until it has caught up.** After one call whose time is an hour
  ahead, `next` says to wait an hour. So use a monotonic clock.
- **A share that a lone upload leaves unused goes to the others.** Each drop slows that upload until
  its queue empties. Beside a station with 30 uploads, it gets 86% to 100% as much on a 30 ms route,
  and 60% to 85% on one of 150 ms. Marking all those 30 gains next to nothing. Marking most of them got
  that station up to 4% more on the longer route, since it may regain its lead while the lone one rests.
- **A queue of flows with one, two or three packets each isn't dropped from** until it's full. With
  1,000 full packets queued that way and a share of 250 kbit/s, the last waits 48 seconds. A PC that floods
  one-packet flows fills its own queue, and has its own game's packets refused unless they're marked and the
  flood isn't. Other stations aren't affected.
- **Short flows, one after another, count as one long flow.** Each starts from where the last one
  finished. So a new flow that follows a finished one, such as a name lookup or a game's first packet, can
  wait for a round or two of its PC's uploads. So can a light flow whose packets are over a third of
  `max_packet_size`. A game with smaller packets doesn't, and marked and unmarked flows are kept apart.
- **Short flows that reuse their numbers and begin with small packets can look like games.** A run of those
  can get more than one flow's share, though each upload keeps at least half of its own. If all its packets
  are small and it pauses between flows, a game that arrives in a pause is sometimes taken for the next, and
  waits for those rounds.
- **An upload that has just started counts as light.** When 30 stations start together at 2 Mbit/s,
  an unmarked game waits once for about 160 ms.
- **Marked uploads that start together each get their lead.** Every game may wait once behind them. When
  20 of 30 stations did that at 2 Mbit/s, a marked game waited up to 0.22 seconds, or 0.35 on an uploading
  PC, and an unmarked one 0.7. With 28, an unmarked one waited a second and lost a packet. If 20 of 30
  stations do it, a game at over 40% of its share on an uploading PC can run out of allowance, and
  wait once behind ordinary packets too. One that starts again after a clearing counts as another. If
  PCs keep logging out and restarting marked uploads, a third of the busy ones can do that to a game at
  about 30% of its share, even if that's just one PC.
- **A marked upload that leaves the whole line idle starts again with a new lead.** So if it's the only
  upload and keeps just one packet waiting, each of another PC's packets may wait behind up to four of its
  own. A PC that paused for 10 ms between packets got five eighths of what it did with no marks.

## When only some servers are late
A queue on your line would delay every server. So **late round trips don't cut the rate while any
server's latest one wasn't late and was reported under 250 ms ago.** The run of late ones goes on
meanwhile, and the first after that cuts as usual. With two erratic servers of three, or three of four,
about 95% of a simulated line was used.

- **Its price is slower cuts with many servers.** A real queue is only cut for once each server has
  answered late, or was last heard 250 ms ago. At 20 pings a second, the first cut comes no later with up to
  three servers, 50 ms later with four, and 100 ms later with five or more. On a steady simulated line, nine
  in ten game packets lagged by under 17 ms with up to three, 18 ms with four and 24 ms with eight.
- **A steady server only helps if it's heard every 250 ms.** One of eight, pinged in turn, isn't. And if
  every server is erratic, the rate still stays low.

## When pings stop
Once any round trip has been reported, three seconds with no report from any server is a *silence*.
A dead server looks just like a modem so full that every ping times out, and games come first. So
**`next` lowers the rate to `min_rate` in a silence,** whether or not anything is queued. The rate
stays there until reports resume, and then rises from there as usual, even if a probe was under way.

- **Its price.** If all your servers die, uploads crawl at `min_rate`, so **ping at least two.**
- **A send time that you were given stays good,** since time up to the call earns at the old rate.
  But if you ask before that time and the rate falls, you're given a later one.
- **A shaper that has never had a report keeps `start_rate` for ever.** If that's above the line's
  speed and the modem is already full, no ping may ever beat its timeout, and games lag for good.
  Leave `start_rate` at `min_rate` to rule that out.

## A queue or a longer route?
A full modem and a longer route both add a steady delay. The shaper takes it for a route, and then
checks. Whenever a server's baseline (the shortest of its recent round trips) moves by more than
half of `delay_target`, the shaper *probes* six times, 20 seconds apart. A probe holds `min_rate`
until round trips stop getting shorter, so **a delay that doesn't shrink at `min_rate` is a route.**

- **Its limit.** A spell's end shows as shorter round trips. If the route grows by just as much at
  that moment, and the spell had been steady for so long that the probes have stopped (100 seconds
  or more), the queue stays hidden until the baseline next moves, which may be never. So does a queue
  that forms just as the route gets shorter by as much.
- **A very large buffer can take over a minute to drain.** That's one of more than about 8 seconds
  at `min_rate`, which is 2 MB at 2 Mbit/s. After a fall from 20 to 3 Mbit/s, games can lag for 45
  seconds with that buffer, and for under ten with one of 400 KB. Behind 8 MB, they lagged for about 80.
- **Its cost.** A probe that finds nothing lasts about 150 ms and a round trip, and then the rate is
  as it was. The first after a baseline has fallen lasts 270 ms more. That costs about 1% of the line
  for those two minutes. A lone upload to a far server can lose half its speed for that time, since
  each probe may cost it a packet. A steady line is seldom probed.

## What's proved
These hold for any settings and any calls. The rules that span many calls are in proved.stet,
marking.stet and steering.stet.
- **Order, and exactly once.** A queued packet joins the back of its flow. It leaves only from the
  front, in a call that hands it back to you with its mark, and nothing else is ever handed back.
- **Shares.** Over any time in which a station always has packets waiting, no other station is sent
  more than twelve full-size packets beyond it, whatever either one marks, however many flows it
  opens and however often it's cleared. That's four if neither has ever marked a packet. A lone upload
  that slows down on loss doesn't always have packets waiting, so it can still get less than a station
  with many.
- **Clearing.** It hands back only that station's packets, and says that none is left just when that's
  so. From then on, nothing that the station offered before is sent. It changes nothing about the rate,
  or any other station's packets, and nothing at all if the station doesn't exist. A cleared station has
  a new one's flows and allowance, and a new one's place on the line if nobody is waiting. How fresh its
  place is on a busy line is only tested.
- **A light station goes first.** Say that an uploader always has packets waiting. Another station
  earns credit for each byte that the uploader is sent, and spends it on each of its own. It starts two
  full packets in debt (six if it has marked any), and can save one at most. While it's in credit, its
  packets go before that uploader's ordinary ones.
- **Marked uploads wait their turn.** Say that two or more stations always have a game packet next. Another
  earns and spends credit against one of them in the same way, whether or not its own queue empties, but
  starts six full packets in debt (ten if it has marked any). While it's in credit, its packets go before
  all of that one's. That doesn't cover a lone marked upload, or a PC that marks only some.
- **Marks.** Each flow's kind, and each station's allowance, follow the rules [above](#marking-games).
  The packet that's sent is of the kind that the allowance calls for, from the station that's furthest
  behind once leads are counted. A station that has its whole lead keeps it while it's alone on the line.
- **A steady marked game goes first.** Say that a player starts with its whole lead and allowance, and
  that an uploader which marks nothing always has packets waiting. Say too that over any time, the
  player's game flows together are sent less than half of what that uploader is, plus three quarters of
  a full packet. Then they go before that uploader's packets, and before the ordinary ones of their own PC.
- **A quarter is left.** Over any time in which a station always has ordinary packets waiting, its games
  are sent no more than three times as much as those, plus five full packets.
- **Flows' shares.** While two flows of one kind at a station always have packets waiting, from when one
  has had a turn, the other is sent no more than two full packets beyond it. Flows that come and go aren't
  covered, so what a run of short ones gets is only tested.
- **Rate.** Over any run of calls, the bytes that are sent never exceed the burst plus what the rate
  allowed from moment to moment. The rate stays from `min_rate` to `max_rate`.
- **No needless waits.** `next` says `idle` only when nothing is queued. `wait_until` is the first
  microsecond at which the current rate allows the packet whose turn it is. If your next call is
  `next` at that time, the packet is handed back, even if a silence has begun.
- **Silence.** From the first `next` in a silence until the next report, the rate is `min_rate`, and
  so is the rate that a probe would go back to. At any other time, only a report changes the rate.
- **Drops.** A valid packet is queued whenever its own station has room for its kind. If not, it
  displaces the oldest packet of that station's longest flow of that kind, and is refused only if each
  of those has just one. `next` only drops a packet that has more than a full packet's bytes behind it
  in its flow.
- **Settings and the clock.** Settings are refused just when the header says, and no call changes
  them. A call whose clock has stepped back does what it would have at the latest time so far.
- **No panics,** unless a count of bytes or packets passes 2^56, apart from the stops named above.

The next five say how the rate answers the round trips that you report. They don't say what a real
line does in return. *Delay* is what a round trip takes beyond its server's baseline. That the
baseline stays low enough for a queue to show as delay is only tested. The first two rules leave out
round trips that left before the last cut.
- **It falls.** Six round trips in a row, counting every server's, cut the rate if they're 25 ms or more
  apart and their delay is over `delay_target` and isn't falling. It falls by a tenth or more, or to
  `min_rate`. The exception is if, when one of them is reported, another server's latest round trip wasn't
  late and was reported under 250 ms ago.
- **It rises.** Say that there's no probe or silence, that every delay is at most half of `delay_target`,
  and that three quarters of the rate is used between reports. Then the rate rises by 0.5% or more, or to
  `max_rate`. That's done by the first report after 200 ms plus the longest gap between reports.
- **One prompt server holds it up.** While a server's latest round trip wasn't late and was reported under
  250 ms ago, no report lowers the rate, except by beginning a probe or during one.
- **A longer route is learned.** If a server is reported at least once a second, then after 41 seconds
  its baseline is no shorter than its shortest round trip in that time.
- **Probes are 20 seconds or more apart, and with just one server they end.** Say that it's reported at
  least once a second, and its round trips have stayed within half of `delay_target` of each other for
  41 seconds. While they still do, no probe lasts longer than 3 round trips, plus 48 times `delay_target`,
  plus 17 gaps between reports. That's 1.7 seconds with the defaults, a 30 ms route and 20 pings a second.
  The 48 is 12, for 1.2 seconds, if the baseline hasn't fallen by more than half of `delay_target` since
  the last probe ended. With the two or more servers that you should ping, their ending is only tested.

## What's only tested
- **By random calls against a plain record** (tests/model.tests), with drawn settings, marks and
  clearings: when a long queue loses packets, that a light flow goes first among its station's of its
  kind unless it takes over a finished flow's place, and that flows share evenly before their first turn
  or across a rest. Those last two are checked at stations with a few flows.
- **By drawn runs of short flows** (tests/short_flows.tests), with any sizes, flow numbers, marks and
  pauses: that a run gets about what each upload on its PC does, and costs a game there no packet and
  one more turn at most, or two if the run pauses. That's within the [limits](#limits) on short flows.
- **By drawn floods** (tests/marks.tests): that a steady game under half of its share goes before every
  unmarked upload as they start, stop and are cleared, with packets of any size, and loses none.
- **By drawn cafes of marked uploads** (tests/marked_uploads.tests), from one to twenty: that a PC which
  pauses is sent nine tenths or more of what it is with no marks, apart from one packet's time for each
  pause, and that a game doesn't wait for them once they've had their leads.
- **Beside nineteen unmarked uploads** (tests/clearing.tests): that after one clearing, a new customer's
  first packet goes first, or its first four if the last customer's upload was marked and so are they. If
  the uploads all began together, it's treated just as a station that has never been used.
- **By examples:** when a lead is earned back, a station whose flows keep changing, that finished flows
  are forgotten, what a burst lets out, which reason is given for bad settings, how long a baseline
  remembers a short round trip, when a probe begins, that it goes on while a queue drains, that a run of
  late round trips goes on while a cut is put off, and the exact size and time of each cut and raise.
- **On simulated lines only:** that games are quick and the line is used as its speed changes
  (tests/tracking.tests), and a minute after a bad spell or a longer route (tests/recovery.tests).
  The spells have from 2 to 200 pings a second, one or four servers, and up to 15 ms of jitter. Those
  with ping timeouts, of 0.25 to 5 seconds, have 20 pings a second. That the rate rises when it's too low
  to send a packet between reports is only tested there. So is that a marked game is quick on an
  uploading PC (tests/marks.tests), and that the line is used beside erratic servers (tests/servers.tests).
- **The C programs,** by test/hosts.sh.
