// Compares two million cells with the plain version. As a built program, this uses real vectors and
// threads, which the other tests don't.

import cloudstep { Account, Cell, Grid, Outcome, Process }
import random
import ./plain
import ./samples { any_cell, any_settings, any_time }
import ./slack { find_stray }

fn main() {
  var rng = random.new(1)
  var worst = 0.0
  for round in 0..100 {
    cells = List.filled_by(20_000 + round, _ => any_cell(edit rng))
    (time, settings) = (any_time(edit rng), any_settings(edit rng))
    Outcome { grid, report } = cloudstep.step(Grid.of(cells), time, settings)

    var icing = List<Int>()
    for i, before in cells {
      after = grid.cell(i)
      if not obeys_rules(before, report.account(i), after) { panic("{before} became {after}") }

      if after.temperature < 100.0 { panic("{before} cooled to {after}") }

      if settings.melt_by_wet_bulb and has_melted(report.account(i)) {
        if plain.wet_bulb(before) < -0.001 { panic("{before} melted below a wet bulb of 0 °C") }
      }

      if find_stray(report.account(i), before, time, settings) is some(process) {
        panic("{process} in {before} is too far from the plain version")
      }

      error = (F64(after.temperature) - plain.step(before, time, settings).temperature).abs()
      if not (error <= plain.tolerance) { panic("{before} is {error} K from the plain version") }
      worst = max(worst, error)

      if plain.is_icing_likely(after, settings) { icing.push(i) }
      if not plain.allows_grade(after, report.grade(i), settings)
          or report.has_freezing_rain(i) != plain.has_freezing_rain(after, settings) {
        panic("the icing in {after} isn't the plain version's")
      }
    }

    if report.icing_cells() != icing { panic("the icing cells differ in round {round}") }
  }

  Console.print("The largest difference was {worst.to_fixed(6)} K.")
}

fn obeys_rules(before: Cell, account: Account, after: Cell) -> Bool {
  var amounts = cloudstep.Form.all.map(form => Int(before.water.amount(form)))
  for process in Process.all {
    amounts[Int(process.source)] -= account.get(process)
    amounts[Int(process.target)] += account.get(process)
  }

  amounts == cloudstep.Form.all.map(form => Int(after.water.amount(form)))
    and not (has_melted(account) and (before.temperature <= 273.15 or after.temperature < 273.15))
}

fn has_melted(account: Account) -> Bool { account.ice_melting > 0 or account.snow_melting > 0 }
