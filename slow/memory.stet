// Checks that a report's memory follows the cloud that's there now, wherever it has been before. It
// asks Linux what the process holds, which depends on the machine, so the gate doesn't run it:
//
//     stet build slow/memory.stet -o tmp/memory && tmp/memory

import cloudstep { Grid, Report }
import io
import random

const cells = 20_000_000
const steps = 60

fn main() {
  var grid = Grid {
    temperature: List.filled_by(cells, i => 260.0 + F32(i % 1000) / 100.0),
    pressure: List.filled_by(cells, i => 80_000.0 + F32(i % 1000)),
    vapor: List.filled(cells, u32(1)),
    droplets: List.filled(cells, u32(1)),
    ice: List.filled(cells, u32(1)),
    rain: List.filled(cells, u32(1)),
    snow: List.filled(cells, u32(1)),
  }

  var report = Report()
  without_report = resident_megabytes()
  for _ in 0..4 { step_with_cloud(edit grid, edit report, 0) }
  at_rest = resident_megabytes() - without_report

  // A front crosses the grid. Then the cloud jumps about, as when several forecasts share a report,
  // and then every other step is refused too.
  var rng = random.new(1), most = 0
  for step in 0..3 * steps {
    if step >= 2 * steps and step % 2 == 0 { step_with_bad_cell(edit grid, edit report) }
    first = if step < steps { cells * 3 / 4 * step / steps } else { rng.below(cells * 3 / 4) }
    step_with_cloud(edit grid, edit report, first)
    most = max(most, resident_megabytes() - without_report)
  }

  Console.print("The report takes {at_rest} MB at rest, and up to {most} MB as the cloud moves.")
  if 2 * most > 3 * at_rest { panic("the report keeps memory for cloud that's gone") }
}

fn step_with_bad_cell(edit grid: Grid, edit report: Report) {
  pressure = replace(edit grid.pressure[cells - 1], 0.0)
  cloudstep.step_in_place(edit grid, edit report, 75s) catch _ {}
  grid.pressure[cells - 1] = pressure
}

// Steps a sky whose cloud covers a quarter of the cells, from `first` on.
fn step_with_cloud(edit grid: Grid, edit report: Report, first: Int) {
  for i in 0..cells {
    units = u32(if first <= i < first + cells / 4 { 1 + i % 50_000 } else { 0 })
    (grid.vapor[i], grid.droplets[i], grid.ice[i]) = (units, units, units)
    (grid.rain[i], grid.snow[i]) = (units, units)
  }

  cloudstep.step_in_place(edit grid, edit report, 75s)
}

fn resident_megabytes() -> Int {
  status = io.read("/proc/self/status").utf8_lossy()
  line = status.lines().first_where(line => line.starts_with("VmRSS:")) else panic("no VmRSS")
  (line.words().get(1)?.to_int() else panic("VmRSS isn't a number")) / 1000
}
