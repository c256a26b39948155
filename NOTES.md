# Notes

## Open questions about the spec
- Should a shaper that has never had a report slow down too? Today it keeps `start_rate`, as the
  owner asked. So rule 8 fails if that's above the line's speed and the modem is so full from the
  start that every ping times out. The default `start_rate` is safe.

## Rules that must always hold
1. Opening more flows never earns a station a larger share.
2. Packets within a flow keep their order.
3. Each packet is sent or dropped exactly once.
4. Bytes released never exceed the current rate plus the allowed burst.
5. If I'm only playing, my game goes before other people's uploads. Their floods never fill my queue.
6. The packet whose turn it is never waits longer than the rate requires.
7. The rate falls when delay builds upstream, comes back when the line does, and stays within the
   owner's limits.
8. A bad spell on the line doesn't leave games lagging after it has passed, even when late pings
   time out. Once the line is back at 1.5 times `min_rate` or more, the shaper recovers within a
   minute, whatever customers send. From 1.1 times, it may also take as long as the line needs to
   drain the modem.
9. A longer route doesn't leave the line underused for good.
10. Once my pings have stopped for three seconds, the shaper sends at `min_rate`, and it uses the line
    again when they resume.

## Other rules
- Shares are equal, and are counted in bytes sent. What one station leaves unused goes to the rest,
  even if it's a lone upload that has slowed down after a drop.
- A flow or a station is light if it uses less than its share. It may go first for up to one full
  packet's bytes, and earns that back as the others are served.
- An upload that has just started is light too, so up to three of its full packets may go before a game.
- Once a station has had over 64 flows, it forgets the finished ones from time to time. That may let
  its uploads go before a light flow for a turn, so that a stream of new flows can't starve them.
- A light flow goes first within its own station, and a light station goes first on the line. So a
  customer who plays and uploads on one PC waits for that PC's turn.
- The same flow number at two stations is two flows.
- A flow starts to lose packets once they've waited 5 ms or more for 100 ms, as in CoDel. There's no
  ECN marking. A queue of one-packet flows isn't dropped from, however long it stays.
- Each station may queue `queue_limit` packets, 1,000 by default. One more displaces the oldest
  packet of its longest flow, or is refused if each flow has just one.
- The rate starts at `start_rate`, which is `min_rate` by default, with a full burst.
- Lost packets aren't reported, so loss alone never cuts the rate.
- Delay is what a round trip takes beyond the least that its server took in the last 20 to 40 seconds.
  At `min_rate` that's the last two to four seconds, so a longer route causes a dip and is then learned.
- A probe ends when two round trips that left during it, 6 times `delay_target` or more apart, aren't
  late, and no baseline has fallen between them. That's 24 times if any has fallen since the last probe.
- Each fall in a probe cuts the rate that it goes back to, as that much delay would, and makes it wait
  for one more round trip for each other server, up to seven.
- There's no probe in the 20 seconds after the first round trip.
- A server that's first heard from while the rate is above `min_rate` gets one probe.
- Three round trips in a row over `delay_target`, across at least 50 ms, cut the rate by a tenth to a
  half, unless the delay is already falling. Those that left before the last cut don't count.
- While delay is at most half of `delay_target` and three quarters of the rate is used, the rate
  rises by 0.5% to 5% each 100 ms. On an idle line it doesn't rise. If only some round trips are
  that quick, it still rises about once a second. A packet that's waiting for the rate counts as used.
- After the fall in a silence, raises start again at 0.5%, and only what's sent since counts as used.
  A probe that was under way goes on when reports resume, and ends as usual.
- If the caller's clock steps back, no time passes until it has caught up. That goes for timing a
  silence too.
