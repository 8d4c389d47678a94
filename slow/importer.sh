#!/bin/sh
# Checks that a model which imports the package can prove claims of its own from the package's, and
# be released. An importer proves the package again and takes less for granted, so `stet prove` here
# doesn't show that. It takes about two minutes.
set -e
package=$(cd "$(dirname "$0")/.." && pwd)
scratch=$(mktemp -d)
trap 'rm -rf "$scratch"' EXIT

stet new "$scratch/model" tool empty > /dev/null
cd "$scratch/model"
stet add "$package" weather/cloudstep > /dev/null

cat > src/main.stet <<'END'
import weather/cloudstep { Cell, Grid, Report, Water }

fn advance(edit grid: Grid, edit report: Report) {
  claim if succeeds {
    every i in 0..grid.size() { grid.cell(i).water.total() == (old grid).cell(i).water.total() }
  }

  cloudstep.step_in_place(edit grid, edit report, 60s)
}

fn main() {
  water = Water { vapor: 2_700_000, droplets: 250_000 }
  var grid = Grid.of([Cell { temperature: 265.0, pressure: 80_000.0, water }]), report = Report()
  advance(edit grid, edit report)
}
END

stet release
