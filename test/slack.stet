// How far each of the package's amounts may be from the plain version's. Each process has its own
// slack, so one that moves a few units isn't hidden by a cell that holds millions.

import cloudstep { Account, Cell, Process, Settings }
import ./plain { Nudge }

// The relative errors that 32-bit floats may make in a saturation point, in the distance to 0 °C,
// and in the rest of a process's formula.
const saturation_error = 1e-5
const room_error = 1e-6
const formula_error = 1e-5

// Returns the first process that moved more or less than rounding can explain.
pub fn find_stray(account: Account, cell: Cell, time: Duration, settings: Settings) -> Process? {
  moved = plain.step(cell, time, settings).moved
  var slack = moved.map(units => 0.5 + formula_error * units)
  for nudges in [
    [Nudge { liquid: 1.0 - saturation_error }, Nudge { liquid: 1.0 + saturation_error }],
    [Nudge { ice: 1.0 - saturation_error }, Nudge { ice: 1.0 + saturation_error }],
    [Nudge { room: 1.0 - room_error }, Nudge { room: 1.0 + room_error }],
  ] {
    nudged = nudges.map(nudge => plain.step(cell, time, settings, nudge).moved)
    for i, edit units in slack {
      units += max((nudged[0][i] - moved[i]).abs(), (nudged[1][i] - moved[i]).abs())
    }
  }

  Process.all.first_where(process => {
    (expected, allowed) = (moved[Int(process)], slack[Int(process)])
    not (expected - allowed - shortfall(process, account, cell)
      <= F64(account.get(process))
      <= expected + allowed)
  })
}

// If its source ran out, a process may have gone short by what its rivals were rounded up by.
fn shortfall(process: Process, account: Account, cell: Cell) -> F64 {
  rivals = Process.all.filter(other => other.source == process.source)
  held = cell.water.amount(process.source)
  if rivals.sum(rival => Int(account.get(rival))) < held { return 0.0 }

  0.5 * F64(rivals.size - 1) + 3e-7 * F64(held)
}
