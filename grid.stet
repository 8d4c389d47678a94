// The model's cells, and what's wrong with them if a step refuses them.

import ./cell { Cell, Fault }
import ./cells { View }
import ./water { Water }

// A list for each quantity, with an item for each cell. Cells don't affect each other, so they may
// be in any order.
pub data Grid {
  temperature: List<F32>,
  pressure: List<F32>,
  vapor: List<u32>,
  droplets: List<u32>,
  ice: List<u32>,
  rain: List<u32>,
  snow: List<u32>,
}

pub type GridError = uneven_lists | bad_cell(Int, Fault)

GridError is Shown {
  fn text(self) -> Text {
    match self {
      :uneven_lists => "the grid's lists aren't all the same size"
      :bad_cell(i, :temperature) => "cell {i}'s temperature isn't from 140 to 350 K"
      :bad_cell(i, :pressure) => "cell {i}'s pressure isn't from 1 to 120,000 Pa"
      :bad_cell(i, :too_much_water) => "cell {i} has more than a kilogram of water in a kilogram"
    }
  }
}

pub fn Grid.of(cells: [Cell]) -> Grid {
  claim result.is_even(), result.size() == cells.size
  claim every i, cell in cells { identical(result.cell(i), cell) }

  Grid {
    temperature: cells.map(cell => cell.temperature),
    pressure: cells.map(cell => cell.pressure),
    vapor: cells.map(cell => cell.water.vapor),
    droplets: cells.map(cell => cell.water.droplets),
    ice: cells.map(cell => cell.water.ice),
    rain: cells.map(cell => cell.water.rain),
    snow: cells.map(cell => cell.water.snow),
  }
}

pub fn Grid.size(self) -> Size { @temperature.size }

// Says whether all the lists are the same size.
pub fn Grid.is_even(self) -> Bool {
  size = @size()
  @pressure.size == size
    and @vapor.size == size
    and @droplets.size == size
    and @ice.size == size
    and @rain.size == size
    and @snow.size == size
}

pub inline fn Grid.cell(self, i: Int) -> Cell {
  require @is_even(), 0 <= i < @size()

  water = Water {
    vapor: @vapor[i],
    droplets: @droplets[i],
    ice: @ice[i],
    rain: @rain[i],
    snow: @snow[i],
  }

  Cell { temperature: @temperature[i], pressure: @pressure[i], water }
}

internal spec fn Grid.cells(self) -> List<Cell> {
  opaque

  require @is_even()
  claim result.size == @size()
  claim every i in 0..@size() { identical(result[i], @cell(i)) }

  // This can't call `cell`. An importer can't show that such a list is ever finished, so its proofs
  // would know nothing of a proof-only value that holds one.
  View {
    temperature: @temperature,
    pressure: @pressure,
    vapor: @vapor,
    droplets: @droplets,
    ice: @ice,
    rain: @rain,
    snow: @snow,
  }.cells()
}

// Sets all of a cell but its pressure, which a step doesn't change.
internal fn Grid.update(edit self, i: Int, cell: Cell) {
  require @is_even(), 0 <= i < @size()
  claim @is_even(), @size() == (old self).size()
  claim identical(
    @cells(),
    (old self).cells().with_item_at(i, Cell { ..cell, pressure: @pressure[i] }),
  )

  @temperature[i] = cell.temperature
  @vapor[i] = cell.water.vapor
  @droplets[i] = cell.water.droplets
  @ice[i] = cell.water.ice
  @rain[i] = cell.water.rain
  @snow[i] = cell.water.snow
}

// What README.md says is accepted. It shares no limit or helper with the code that checks it.
pub spec fn Grid.is_valid(self) -> Bool {
  @temperature.size == @pressure.size == @vapor.size == @droplets.size
    and @droplets.size == @ice.size == @rain.size == @snow.size
    and every i in 0..@temperature.size {
      140.0 <= @temperature[i] <= 350.0
        and 1.0 <= @pressure[i] <= 120_000.0
        and Int(@vapor[i]) + @droplets[i] + @ice[i] + @rain[i] + @snow[i] <= 1_000_000_000
    }
}

// Says whether that's really what's wrong with the grid, and no earlier cell is bad.
pub spec fn Grid.is_to_blame(self, error: GridError) -> Bool {
  match error {
    :uneven_lists => not @is_even()
    :bad_cell(i, fault) => @is_even()
      and 0 <= i < @size()
      and (every j in 0..i { @cell(j).is_in_range() })
      and match fault {
        :temperature => not (140.0 <= @temperature[i] <= 350.0)
        :pressure => not (1.0 <= @pressure[i] <= 120_000.0)
        :too_much_water => @cell(i).water.total() > 1_000_000_000
      }
  }
}

// Fails if the grid can't be stepped, naming the first cell that's out of range.
pub fn Grid.check(self) fails GridError {
  claim succeeds == @is_valid()
  claim if fails error { @is_to_blame(error) }

  if not @is_even() { fail :uneven_lists }
  for i in 0..@size() {
    if @cell(i).fault() is some(fault) { fail :bad_cell(i, fault) }
  }
}

// A grid is nothing but its cells.
internal proof fn same_cells_make_same_grid(a: Grid, b: Grid) {
  require a.is_even(), b.is_even(), identical(a.cells(), b.cells())
  claim identical(a, b)
}

internal proof fn valid_means_in_range(grid: Grid) {
  claim grid.is_valid() == (grid.is_even() and every cell in grid.cells() { cell.is_in_range() })
}
