#!/bin/sh
# Checks that a model which imports the package can prove claims of its own from the package's, and
# be released. An importer proves the package again and takes less for granted, so `stet prove` here
# doesn't show that. It takes about two minutes.
set -e
package=$(cd "$(dirname "$0")/.." && pwd)
scratch=$(mktemp -d)
trap 'rm -rf "$scratch"' EXIT

stet new "$scratch/model" tool empty > /dev/null
cd "$scratch/model"
stet add "$package" weather/cloudstep > /dev/null

cat > src/main.stet <<'END'
import weather/cloudstep { Cell, Grid, History, Process, Report, Settings, Water, freezing_point }

fn advance(edit grid: Grid, edit report: Report) {
  claim never panics
  claim succeeds == (old grid).is_valid()
  claim if fails { identical(grid, old grid) }
  claim if succeeds {
    grid.is_even() and report.size() == grid.size() == (old grid).size()
  }

  claim if succeeds {
    every i in 0..grid.size() {
      grid.cell(i).water.total() == (old grid).cell(i).water.total()
    }
  }

  claim if succeeds {
    every i in 0..grid.size() {
      if report.account(i).snow_melting > 0 { (old grid).temperature[i] > freezing_point }
    }
  }

  claim if succeeds {
    every i in 0..grid.size() {
      if (old grid).temperature[i] <= 233.15 { grid.rain[i] <= (old grid).rain[i] }
    }
  }

  claim if succeeds {
    every i in 0..grid.size() {
      if (old grid).temperature[i] > 253.15 { report.account(i).droplet_freezing == 0 }
    }
  }

  claim if succeeds {
    every i in 0..grid.size() {
      if (old grid).rain[i] < 1000 and (old grid).droplets[i] <= 500_000 {
        report.account(i).rain_formation == 0
      }
    }
  }

  claim if succeeds {
    every i in 0..grid.size() {
      if grid.temperature[i] <= 273.15 and grid.rain[i] > 10_000 {
        report.has_freezing_rain(i) and report.grade(i) != :no_icing
      }
    }
  }

  cloudstep.step_in_place(edit grid, edit report, 60s)
}

// The rules go by the model's own settings, whatever they are.
fn advance_by(edit grid: Grid, edit report: Report, settings: Settings) {
  claim if succeeds {
    every i in 0..grid.size() {
      if (old grid).temperature[i] > settings.ice_onset and (old grid).ice[i] < settings.seed_ice {
        report.account(i).ice_deposition == 0
      }
    }
  }

  claim if succeeds {
    every i in 0..grid.size() {
      if (old grid).rain[i] < settings.seed_rain
          and (old grid).droplets[i] <= settings.rain_threshold {
        report.account(i).rain_formation == 0
      }
    }
  }

  cloudstep.step_in_place(edit grid, edit report, 60s, settings)
}

fn icing_cells(take grid: Grid) -> List<Int> {
  claim if succeeds {
    every i in result { 0 <= i < grid.size() }
  }

  cloudstep.step(grid, 60s).report.icing_cells()
}

fn riming(report: Report) -> Int {
  claim result == range_list(0, report.size()).sum(i => Int(report.account(i).riming))

  report.total(Process.riming)
}

fn first_riming(report: Report) -> u32? {
  claim never panics

  cell = try report.icing_cells().first()
  report.account(cell).riming
}

fn warn(edit history: History, report: Report) -> List<Int> {
  claim never panics
  claim if succeeds and report.time() > 0s {
    every i in 0..report.size() {
      if report.grade(i) == :severe { result.has(i) }
    }
  }

  history.add(report)
  history.cells_at_least(:moderate)
}

fn main() {
  water = Water { vapor: 2_700_000, droplets: 250_000 }
  var grid = Grid.of([Cell { temperature: 265.0, pressure: 80_000.0, water }]), report = Report()
  advance(edit grid, edit report)
  advance_by(edit grid, edit report, Settings { seed_rain: 2000 })
  var history = History(grid.size())
  Console.print("{warn(edit history, report)} {report.cells_at_least(:severe)}")
  Console.print("{first_riming(report) else 0} {riming(report)} {icing_cells(grid)}")
}
END

stet release
