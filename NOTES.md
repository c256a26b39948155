# Notes

## Rules that must always hold
1. Marking packets, or opening more flows, never earns a station a larger share. While a station has
   packets waiting, no other is sent more than twelve full packets beyond it, or four with no marks,
   however often it's cleared. However many PCs keep marking their uploads, an unmarked PC gets its
   share, and its game doesn't keep lagging. Each upload may use its lead once, as when it starts.
   The exception is a lone marked upload that leaves the line idle, which starts again with a new lead.
2. Whatever is marked, packets within a flow keep their order, and each is sent or dropped exactly once
   and comes back with its mark.
3. Bytes released never exceed the current rate plus the allowed burst.
4. The packet whose turn it is never waits longer than the rate requires.
5. If I'm only playing, my game goes before other people's ordinary uploads even if it's unmarked, and
   their floods never fill my queue. A steady marked game using under half of its station's share goes
   before its own PC's too, and no ordinary flood costs it a packet. The exception is when many marked
   uploads start together, counting each that starts again after a clearing. A game on a PC that also
   uploads may then run out of allowance, and wait once behind ordinary packets.
6. Short connections, one after another, never starve a game or an upload on their own PC, and a light
   flow still goes first there. The exception is that a run's even share comes before a light flow's turn.
   So one that can't be told from the run's next flow may wait for a round or two of its PC's uploads.
7. Once a station is cleared, nothing that it offered before is ever sent. Clearing it never costs another
   station a packet.
8. The rate falls when a real queue builds upstream, comes back when the line does, and stays within the
   owner's limits. A longer route doesn't leave the line underused for good.
9. A bad spell on the line doesn't leave games lagging after it has passed, even when late pings
   time out. Once the line is back at 1.5 times `min_rate` or more, the shaper recovers within a
   minute, whatever customers send. From 1.1 times, it may also take as long as the line needs to
   drain the modem. There are three exceptions:
   - A very large modem buffer, of more than about 8 seconds at `min_rate`, may take longer to drain.
   - A queue that a change of route hides may stay until a baseline next moves.
   - A shaper that has never had a report keeps `start_rate`.
10. Once my pings have stopped for three seconds, the shaper sends at `min_rate`, and it uses the line
    again when they resume.

## Other rules
These are the ones that neither SPEC.md nor README.md gives.

### Turns
- Shares are counted in bytes sent, so a dropped packet uses no share, lead or allowance. The same flow
  number at two stations is two flows.
- A flow or a station is light if it uses less than its share. It may go first for up to one full
  packet's bytes, and earns that back as the others are served. So up to three full packets of an upload
  that has just started may go before an unmarked game.
- A light flow only goes first among its station's flows of its kind, with rule 6's exception. So
  an unmarked game on a PC that also uploads waits for that PC's turn.
- A lead counts from the moment that the game packet arrives, and wins a tie. Other stations' leads count
  in using it up. Game packets that a station is sent alone earn none back while more are waiting. It's
  all back when the station is alone and is sent an ordinary packet, or its last, as in rule 1's exception.
- A cleared station that rule 1 holds back wins its first tie for a turn. How far it's put back doesn't
  depend on what it sends next.

### Short flows
- A flow that finishes leaves a debt, which is how far it got past where a new flow starts. The next of its
  kind to begin at that station takes it over. Debts add up to two full packets at most, and are paid off
  as the other flows are served.
- A flow whose packets were all small last time, and whose next is too, neither takes over a debt nor adds
  to it. Small is a third of `max_packet_size` or less, and at least 64 such flows are remembered. That
  ends when they have followed each other for nearly a full packet's bytes, with nothing sent in between.
  One that goes on to a larger packet adds all its debt, even past two full packets.
- Once a station has had over 64 flows of a kind, it forgets the finished ones from time to time. That may
  let its uploads go before a light flow for a turn, so that many runs at once can't hold them up for long.

### Dropping and clearing
- A flow starts to lose packets once they've waited 5 ms or more for 100 ms, as in CoDel. There's no ECN
  marking.
- Clearing takes no time on the line, uses none of the rate and gives none back, and keeps what's been
  learned about the line. Until the call that says that none is left, the station's packets may be sent.

### The rate
- The shaper starts with a full burst.
- A baseline is the least round trip of the last 20 to 40 seconds. At `min_rate` that's the last two to
  four, so a longer route causes a dip and is then learned. A server's first round trip isn't late.
- Three late round trips in a row, across at least 50 ms, cut the rate by a tenth to a half, unless the
  delay is already falling. Those that left before the last cut don't count.
- While a prompt server puts off a cut, the run of late round trips goes on, and the first after that cuts
  as usual. That holds in a probe too, but not for the cuts that a fall in a probe makes.
- Raises are by 0.5% to 5% each 100 ms, and there are none on an idle line. If only some round trips have
  a delay of half of `delay_target` or less, the rate still rises about once a second. A packet that's
  waiting for the rate counts as using it.
- After the fall in a silence, raises start again at 0.5%, and only what's sent since counts as used.
  A probe that was under way goes on when reports resume, and ends as usual.

### Probes
- There's no probe in the 20 seconds after the first round trip. A server that's first heard from while
  the rate is above `min_rate` gets one.
- A probe ends when two round trips that left during it, 6 times `delay_target` or more apart, aren't
  late, and no baseline has fallen between them. That's 24 times if any has fallen since the last probe.
- Each fall in a probe cuts the rate that it goes back to, as that much delay would, and makes it wait
  for one more round trip for each other server, up to seven.
