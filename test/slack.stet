// How far each of the package's amounts may be from the plain version's. Each process has its own
// slack, so one that moves a few units isn't hidden by a cell that holds millions.

import cloudstep { Account, Cell, Process, Settings }
import ./plain { Nudge }

// The relative errors that 32-bit floats may make in a saturation point, in the distance to 0 °C,
// and in the rest of a process's formula.
const saturation_error = 1e-5
const room_error = 1e-6
const formula_error = 1e-5

// Returns what the plain version has each process move. Rain formation goes by the droplets that
// stay in this account, since a fast rate would magnify a unit's difference in them without limit.
pub fn expected_units(
  account: Account,
  cell: Cell,
  time: Duration,
  settings: Settings,
  nudge: Nudge = Nudge {},
) -> List<F64> {
  var moved = plain.step(cell, time, settings, nudge).moved
  moved[Int(Process.rain_formation)] =
    plain.rain_formed(cell, time, settings, p => F64(account.get(p)))
  moved
}

// Returns the first process that moved more or less than rounding can explain.
pub fn find_stray(account: Account, cell: Cell, time: Duration, settings: Settings) -> Process? {
  moved = expected_units(account, cell, time, settings)
  var slack = moved.map(units => 0.5 + formula_error * units)
  for nudges in [
    [Nudge { liquid: 1.0 - saturation_error }, Nudge { liquid: 1.0 + saturation_error }],
    [Nudge { ice: 1.0 - saturation_error }, Nudge { ice: 1.0 + saturation_error }],
    [Nudge { room: 1.0 - room_error }, Nudge { room: 1.0 + room_error }],
  ] {
    nudged = nudges.map(nudge => expected_units(account, cell, time, settings, nudge))
    for i, edit units in slack {
      units += max((nudged[0][i] - moved[i]).abs(), (nudged[1][i] - moved[i]).abs())
    }
  }

  Process.all.first_where(process => {
    (expected, allowed) = (moved[Int(process)], slack[Int(process)])
    not (expected - allowed - shortfall(process, account, cell)
      <= F64(account.get(process))
      <= expected + allowed)
  })
}

// If its source ran out, a process may have gone short by what its rivals were rounded up by. Rain
// formation is nobody's rival.
fn shortfall(process: Process, account: Account, cell: Cell) -> F64 {
  if process == :rain_formation { return 0.0 }

  rivals = Process.all.filter(other => other.source == process.source and other != :rain_formation)
  held = cell.water.amount(process.source)
  if rivals.sum(rival => Int(account.get(rival))) < held { return 0.0 }

  0.5 * F64(rivals.size - 1) + 3e-7 * F64(held)
}
