// Why every part of a tilt gap is perpendicular to the known direction, and every part of a heading
// gap is about its axis.

part of quaternion

spec fn Turn.follows(self, whole: Gap) -> Bool {
  axes.is_about(@exact(), whole.axis.exact()) and if whole.angle == 0 { self == Turn {} }
}

spec fn never_spins(whole: Gap, about: Exact) -> Bool {
  every turn: Turn {
    if turn.follows(whole) { turn.has_no_spin(about) }
  }
}

spec fn never_tilts(whole: Gap, about: Exact) -> Bool {
  every turn: Turn {
    if turn.follows(whole) { turn.has_no_tilt(about) }
  }
}

proof fn perpendicular_gap_never_spins(whole: Gap, known: Exact, truth: Exact) {
  require whole.angle == 0 or axes.is_perpendicular(whole.axis.exact(), known, budget.gap_axis)
  require norm(known) > 0, axes.is_parallel(known, truth, budget.in_body), truth.w == 0
  claim never_spins(whole, truth)

  axis = whole.axis.exact()
  if whole.angle != 0 {
    axes.is_symmetric(known, truth, budget.in_body)
    axes.parallel_keeps_perpendicular(truth, known, axis, budget.in_body, budget.gap_axis)
    axes.is_symmetric(truth, axis, budget.total)
  }

  prove every turn: Turn {
    if turn.follows(whole) { turn.has_no_spin(truth) }
  } by {
    axes.turn_keeps_axis(turn.exact(), axis, truth)
  }
}

proof fn parallel_gap_never_tilts(whole: Gap, up: Exact, truth: Exact) {
  require axes.is_parallel(whole.axis.exact(), up, budget.gap_axis)
  require norm(up) > 0, axes.is_parallel(up, truth, budget.in_body), truth.w == 0
  claim never_tilts(whole, truth)

  axes.parallels_chain(whole.axis.exact(), up, truth, budget.gap_axis, budget.in_body)
  prove every turn: Turn {
    if turn.follows(whole) { turn.has_no_tilt(truth) }
  } by {
    axes.turn_keeps_axis(turn.exact(), whole.axis.exact(), truth)
  }
}
