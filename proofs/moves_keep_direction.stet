// Why a move never turns back.
//
// A ramp's gains, and a fade's levels, go one way. But a fade's levels can go against its gains, as
// they do in a fade to off from below -96 dB. Then every one of them converts to a gain that's at
// or beyond the same end, so the fade holds still until it lands.

part of decibels

internal proof fn keeps_its_direction(fader: SmoothFader, sooner: Size, later: Size) {
  require sooner <= later
  claim is_between(
    fader.gain_after(sooner).bits,
    fader.gain_after(later).bits,
    fader.move.target.gain().bits,
  )

  move = fader.move
  (j, k) = (move.played + sooner, move.played + later)
  if k < move.length {
    match move.shape {
      :ramp => line_keeps_its_direction(move.start.bits, move.target.gain().bits, j, k, move.length)
      :fade => fade_keeps_its_direction(move, j, k)
    }
  }
}

proof fn fade_keeps_its_direction(move: Move, j: Int, k: Int) {
  require move.shape is :fade, 0 <= j <= k < move.length
  claim is_between(move.gain_at(j).bits, move.gain_at(k).bits, move.target.gain().bits)

  // The levels go one way, and their gains keep that order.
  line_keeps_its_direction(move.first.bits, move.last.bits, j, k, move.length)
  (sooner, later) = (move.level_at(j), move.level_at(k))
  gain_rises_with_level(move.first, sooner)
  gain_rises_with_level(sooner, later)
  gain_rises_with_level(later, move.last)
  faint_gains_come_back(move.start)
}
