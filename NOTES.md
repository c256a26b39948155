# Notes

## Open questions about the spec
- **Does a light flow go before other stations, or only before its own station's flows?** The spec
  shares "by station and then by flow", and more flows must never earn a station more. So a light
  flow goes first within its station, and a light station goes first on the line. A customer who
  plays and uploads on one PC waits for that PC's turn, which is about one packet for each other
  busy station.
- **Whose round trips are they?** The caller may measure pings or its own packets. Each comes with a
  number for the far end, since a distant server mustn't be taken for a queue.

## Rules that must always hold
1. Opening more flows never earns a station a larger share.
2. Packets within a flow keep their order.
3. Each packet is sent or dropped exactly once.
4. Bytes released never exceed the current rate plus the allowed burst.
5. My game doesn't wait behind somebody else's upload, and their flood never drops my packets.
6. A packet is never held back while the rate allows it to go.
7. The rate falls when delay builds upstream, comes back when the line does, and stays within the
   owner's limits.
