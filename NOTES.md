# Notes

## Rules that must always hold
1. Marking packets, or opening more flows, never earns a station a larger share. While a station has
   packets waiting, no other is sent more than twelve full packets beyond it, or four with no marks,
   however often it's cleared. However many PCs keep marking their uploads, an unmarked PC gets its
   share, and its game doesn't keep lagging. Each upload may use its lead once, as when it starts.
   The exception is a lone marked upload that leaves the line idle, which starts again with a new lead.
2. Whatever is marked, packets within a flow keep their order.
3. Whatever is marked, each packet is sent or dropped exactly once, and comes back with its mark.
4. Bytes released never exceed the current rate plus the allowed burst.
5. If I'm only playing, my game goes before other people's ordinary uploads, even if it's unmarked.
   Their floods never fill my queue.
6. The packet whose turn it is never waits longer than the rate requires.
7. The rate falls when a real queue builds upstream, comes back when the line does, and stays within
   the owner's limits.
8. A bad spell on the line doesn't leave games lagging after it has passed, even when late pings
   time out. Once the line is back at 1.5 times `min_rate` or more, the shaper recovers within a
   minute, whatever customers send. From 1.1 times, it may also take as long as the line needs to
   drain the modem. There are three exceptions:
   - A very large modem buffer, of more than about 8 seconds at `min_rate`, may take longer to drain.
   - A queue that a change of route hides may stay until a baseline next moves.
   - A shaper that has never had a report keeps `start_rate`.
9. A longer route doesn't leave the line underused for good.
10. Once my pings have stopped for three seconds, the shaper sends at `min_rate`, and it uses the line
    again when they resume.
11. A steady marked game using under half of its station's share goes before ordinary uploads, even
    its own PC's, and their floods never cost it a packet. The exception is when many marked uploads
    start together, counting each that starts again after a clearing. A game on a PC that also uploads
    may then run out of allowance, and wait once behind ordinary packets.
12. Once a station is cleared, nothing that it offered before is ever sent.
13. Clearing one station never costs another a packet.
14. Short connections, one after another, never starve a game or an upload on their own PC, and cost a
    light flow there only a turn or two. The exception is that a run's even share comes before a light
    flow's turn. So a light flow that can't be told from the run's next flow may wait for a round or two
    of its PC's uploads, and that includes an unmarked game with only an occasional large packet.

## Other rules
- Shares are equal, and are counted in bytes sent. What one station leaves unused goes to the rest,
  even if it's a lone upload that has slowed down after a drop.
- A flow is a game flow if the packet that found it empty was marked, and is otherwise ordinary. It
  stays so until it's next empty, and all its packets are of its kind.
- A station's game packets go before its ordinary ones while its allowance is above zero. That's four
  full packets' bytes whenever no ordinary packet is waiting there. Otherwise each game byte sent uses
  one, and each ordinary byte sent gives three back, up to those four packets.
- A station whose next packet is a game packet counts as having been sent four full packets fewer,
  from the moment that it arrives, and wins a tie. It uses up that lead only by getting ahead of
  stations that are waiting, and earns it back as they're served. Their leads count in that, so marked
  uploads that run together all use theirs up. Game packets that it's sent alone earn none back while
  more are waiting. It's all back when it's alone and is sent an ordinary packet, or its last.
- A dropped packet uses no allowance, lead or share.
- A flow or a station is light if it uses less than its share. It may go first for up to one full
  packet's bytes, and earns that back as the others are served.
- An upload that has just started is light too, so up to three of its full packets may go before an
  unmarked game.
- A run of short flows, one at a time, counts as one long flow. A flow that finishes leaves a debt, which
  is how far it got past where a new flow starts, and the next of its kind to begin at that station
  takes it over. Debts add up to two full packets at most, and are paid off as the other flows are served.
- A flow whose packets were all small last time, and whose next is too, neither takes over a debt nor
  adds to it. Small is a third of `max_packet_size` or less. That ends when such flows have followed each
  other for nearly a full packet's bytes, with nothing sent in between. At least 64 are remembered.
  One that goes on to a larger packet adds all its debt, even past two full packets.
- Once a station has had over 64 flows of a kind, it forgets the finished ones from time to time. That
  may let its uploads go before a light flow for a turn, so that a stream of new flows can't starve them.
- A light flow goes first among its station's flows of its kind, and a light station goes first on the
  line. So an unmarked game on a PC that also uploads waits for that PC's turn.
- The same flow number at two stations is two flows.
- A flow starts to lose packets once they've waited 5 ms or more for 100 ms, as in CoDel. There's no
  ECN marking. A queue of flows with up to three packets each isn't dropped from until it's full.
- Each station may queue `queue_limit` ordinary packets, 1,000 by default, and `game_queue_limit` game
  packets, 100 by default. One more displaces the oldest packet of its longest flow of that kind, or
  is refused if each of those has just one.
- Clearing hands back one of a station's packets at each call, oldest first within its flow. It takes
  no time, uses none of the rate and gives none back, and keeps what's been learned about the line.
- A station is cleared by the call that says that none is left, even if it had nothing waiting. It's
  then like one that has never been used, as far as rule 1 allows: it's light, it has its whole lead
  and allowance, and its flows are forgotten. Until that call, its remaining packets may be sent.
- Even shares come before a wholly fresh start. While others are waiting, a cleared station is put back
  only as far as rule 1 allows, whatever it sends next. One that's held back wins its first tie for a turn,
  and if it's idle, it makes up the rest in about six rounds of the others.
- Clearing a station that doesn't exist says that none is left, and changes nothing.
- The rate starts at `start_rate`, which is `min_rate` by default, with a full burst.
- Lost packets aren't reported, so loss alone never cuts the rate.
- Delay is what a round trip takes, there and back, beyond the least that its server took in the last 20
  to 40 seconds. At `min_rate` that's the last two to four seconds, so a longer route causes a dip and
  is then learned.
- A probe ends when two round trips that left during it, 6 times `delay_target` or more apart, aren't
  late, and no baseline has fallen between them. That's 24 times if any has fallen since the last probe.
- Each fall in a probe cuts the rate that it goes back to, as that much delay would, and makes it wait
  for one more round trip for each other server, up to seven.
- There's no probe in the 20 seconds after the first round trip.
- A server that's first heard from while the rate is above `min_rate` gets one probe.
- Three round trips in a row over `delay_target`, across at least 50 ms, cut the rate by a tenth to a
  half, unless the delay is already falling. Those that left before the last cut don't count.
- There's no such cut while any server's latest round trip wasn't late and was reported under 250 ms ago.
  The run of late ones goes on meanwhile, and the first after that cuts as usual. A server's first round
  trip isn't late. This holds in a probe too, but not for the cuts that a fall in a probe makes.
- While delay is at most half of `delay_target` and three quarters of the rate is used, the rate
  rises by 0.5% to 5% each 100 ms. On an idle line it doesn't rise. If only some round trips are
  that quick, it still rises about once a second. A packet that's waiting for the rate counts as used.
- After the fall in a silence, raises start again at 0.5%, and only what's sent since counts as used.
  A probe that was under way goes on when reports resume, and ends as usual.
- If the caller's clock steps back, no time passes until it has caught up. That goes for timing a
  silence too.
