// The rules on what a mark does for a game, and on what it can't do to a station's other flows. As
// in proved.stet, a shaper that's passed in may start in any state.

part of proved

// The size of a packet that `shaper` went on to send, if it was of this station and kind.
spec fn bytes_of_kind(shaper: Shaper, sent: Packet?, station: u16, kind: Kind) -> Int {
  packet = sent else return 0
  if shaper.kind(packet.station, packet.flow) == kind { bytes_for(sent, station) } else { 0 }
}

// In any run throughout which a station has ordinary packets waiting, its games are sent no more
// than three times as much as those, and five full packets.
pub fn leaves_a_quarter(edit shaper: Shaper, calls: [Call], station: u16) -> ProofOnly<Bool> {
  claim result

  spec full = shaper.settings.max_packet_size
  spec var games = 0, ordinary = 0, was_always_busy = true
  for call in calls {
    invariant not was_always_busy or games <= 3 * ordinary + 5 * full
    invariant not was_always_busy
      or not shaper.has_kind(station, :ordinary)
      or games + shaper.allowance(station) <= 3 * ordinary + 4 * full

    spec before = shaper
    spec was_always_busy = was_always_busy and shaper.has_kind(station, :ordinary)
    sent = make(edit shaper, call)
    spec games += bytes_of_kind(before, sent, station, :game)
    spec ordinary += bytes_of_kind(before, sent, station, :ordinary)
  }

  proof_only(not was_always_busy or games <= 3 * ordinary + 5 * full)
}

// Say that a player starts with its whole lead and allowance, and that an uploader which marks
// nothing always has packets waiting. The player's games are steady if, over any time, they're sent
// less than half of what the uploader is and three quarters of a full packet. Then while one of
// their packets is waiting, no ordinary packet is sent for the uploader, or for the player's own
// PC.
pub fn steady_games_go_first(
  edit shaper: Shaper,
  calls: [Call],
  player: u16,
  uploader: u16,
) -> ProofOnly<Bool> {
  claim result

  spec full = Int(shaper.settings.max_packet_size)
  spec var is_steady = player != uploader
    and not shaper.has_used_lead(player)
    and shaper.allowance(player) == 4 * full
    and shaper.is_unmarked(uploader)

  // `excess` is the most by which twice the games' bytes exceed the uploader's, over any time to
  // now.
  spec var excess = 0, was_overtaken = false
  for call in calls {
    invariant full == shaper.settings.max_packet_size and excess >= 0
    invariant not is_steady or (shaper.is_unmarked(uploader) and 2 * excess < 3 * full)
    invariant not is_steady
      or shaper.position(player) - shaper.position(uploader)
        <= shaper.allowance(player) + excess - 2 * full
    invariant not is_steady or 4 * shaper.allowance(player) > 3 * full - 2 * excess
    invariant not is_steady or not was_overtaken

    spec before = shaper
    proof has_either_kind(before, player)
    prove before.has_kind(player, :ordinary) or before.allowance(player) == 4 * full
    prove before.allowance(player) <= 4 * full
    sent = make(edit shaper, call)
    prove shaper.allowance(player)
      >= before.allowance(player) - bytes_of_kind(before, sent, player, :game)
    prove 0 <= bytes_for(sent, uploader) <= full and 0 <= bytes_for(sent, player) <= full
    prove not is_steady
      or bytes_of_kind(before, sent, uploader, :ordinary) == bytes_for(sent, uploader)
    spec uploaded = bytes_of_kind(before, sent, uploader, :ordinary)
    spec was_overtaken = was_overtaken
      or (before.has_kind(player, :game)
        and uploaded + bytes_of_kind(before, sent, player, :ordinary) > 0)
    spec excess = max(excess + 2 * bytes_of_kind(before, sent, player, :game) - uploaded, 0)
    spec is_steady = is_steady
      and before.has_packets(uploader)
      and not call.marks(uploader)
      and 2 * excess < 3 * full
  }

  proof_only(not is_steady or not was_overtaken)
}

// Say that two uploaders always have a game packet next. A player saves up the bytes that one of
// them is sent beyond it, whether or not its own queue empties. It starts six full packets short,
// or ten if it has marked any, and can save one at most. While it has any saved, that uploader is
// sent nothing until the player's packets have gone. So a lead is only used once.
pub fn marked_uploads_wait_their_turn(
  edit shaper: Shaper,
  calls: [Call],
  player: u16,
  uploader: u16,
  other: u16,
) -> ProofOnly<Bool> {
  claim result

  spec full = Int(shaper.settings.max_packet_size)
  spec var saved = (if shaper.is_unmarked(player) { -6 } else { -10 }) * full
  spec var were_always_busy = uploader != other, was_overtaken = false
  for call in calls {
    invariant not were_always_busy or (uploader != other and not was_overtaken)
    invariant not were_always_busy
      or not shaper.is_game_next(uploader)
      or saved <= shaper.rank(uploader) - shaper.position(player)

    proof has_two_leads(shaper, uploader, other)
    spec were_always_busy =
      were_always_busy and shaper.is_game_next(uploader) and shaper.is_game_next(other)
    spec is_owed_a_turn = saved > 0 and shaper.has_packets(player)
    sent = make(edit shaper, call)
    spec was_overtaken = was_overtaken or (is_owed_a_turn and sent?.station == uploader)
    spec saved = min(saved + bytes_for(sent, uploader) - bytes_for(sent, player), full)
  }

  proof_only(not were_always_busy or not was_overtaken)
}
