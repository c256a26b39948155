# Notes

## Open questions about the spec
- **Does a light flow go before other stations, or only before its own station's flows?** The spec
  shares "by station and then by flow", and more flows must never earn a station more. So a light
  flow goes first within its station, and a light station goes first on the line. A customer who
  plays and uploads on one PC waits for that PC's turn, which is about one packet for each other
  busy station.
- **Whose round trips are they?** The caller may measure pings or its own packets. Each comes with a
  number for the far end, since a distant server mustn't be taken for a queue.

## Rules that must always hold
1. Opening more flows never earns a station a larger share.
2. Packets within a flow keep their order.
3. Each packet is sent or dropped exactly once.
4. Bytes released never exceed the current rate plus the allowed burst.
5. If I'm only playing, my game goes before other people's uploads. Their floods never fill my queue.
6. The packet whose turn it is never waits longer than the rate requires.
7. The rate falls when delay builds upstream, comes back when the line does, and stays within the
   owner's limits.

## Other rules
- Shares are equal, and are counted in bytes sent. What one station leaves unused goes to the rest.
- A flow or a station is light if it uses less than its share. It may go first for up to one full
  packet's bytes, and earns that back as the others are served.
- The same flow number at two stations is two flows.
- A flow starts to lose packets once they've waited 5 ms or more for 100 ms, as in CoDel. There's no
  ECN marking.
- Each station may queue `queue_limit` packets, 1,000 by default. One more displaces the oldest
  packet of its longest flow, or is refused if each flow has just one.
- The rate starts at `start_rate`, which is `min_rate` by default, with a full burst.
- Delay is what a round trip takes beyond the least that its server took in the last minute or two.
  At `min_rate` that's the last two to four seconds, so a longer route causes a dip and is then learned.
- Three round trips in a row over `delay_target`, across at least 50 ms, cut the rate by a tenth to a
  half, unless the delay is already falling. Those that left before the last cut don't count.
- While delay is at most half of `delay_target` and three quarters of the rate is used, the rate
  rises by 0.5% to 5% each 100 ms. On an idle line it doesn't rise.
- If the caller's clock steps back, no time passes until it has caught up.
