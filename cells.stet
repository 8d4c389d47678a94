// Cells as vector code holds them, with the values of each quantity side by side.

import ./cell { Cell, min_pressure, min_temperature }
import ./rows { lanes, load, load_padded, store }
import ./water { Water }

// Unless they're given other values, these cells hold no water, so nothing happens in them.
pub data Cells<n> {
  temperature: [F32; n] = [min_temperature; n],
  pressure: [F32; n] = [min_pressure; n],
  vapor: [u32; n] = [0; n],
  droplets: [u32; n] = [0; n],
  ice: [u32; n] = [0; n],
  rain: [u32; n] = [0; n],
  snow: [u32; n] = [0; n],
}

pub inline fn Cells.get(self, k: Int) -> Cell {
  require 0 <= k < n

  water = Water {
    vapor: @vapor[k],
    droplets: @droplets[k],
    ice: @ice[k],
    rain: @rain[k],
    snow: @snow[k],
  }

  Cell { temperature: @temperature[k], pressure: @pressure[k], water }
}

pub spec fn Cells.first(self, count: Int) -> List<Cell> {
  opaque

  require 0 <= count <= n
  claim result.size == count
  claim every k in 0..count { identical(result[k], @get(k)) }

  range_list(0, count).map(k => @get(k))
}

// Sets all but the pressure, which a step doesn't change.
pub inline fn Cells.update(edit self, k: Int, cell: Cell) {
  require 0 <= k < n
  claim identical(@get(k), Cell { ..cell, pressure: @pressure[k] })
  claim every j in 0..n { j == k or identical(@get(j), (old self).get(j)) }

  @temperature[k] = cell.temperature
  @vapor[k] = cell.water.vapor
  @droplets[k] = cell.water.droplets
  @ice[k] = cell.water.ice
  @rain[k] = cell.water.rain
  @snow[k] = cell.water.snow
}

pub inline fn Cells.row(self, at: Size) -> Cells<lanes> {
  require at + lanes <= n
  claim every k in 0..lanes { identical(result.get(k), @get(at + k)) }

  View {
    temperature: @temperature,
    pressure: @pressure,
    vapor: @vapor,
    droplets: @droplets,
    ice: @ice,
    rain: @rain,
    snow: @snow,
  }.row(at)
}

pub inline fn Cells.set_row(edit self, at: Size, row: Cells<lanes>) {
  claim every j in 0..n {
    identical(@get(j), if at <= j < at + lanes { row.get(j - at) } else { (old self).get(j) })
  }

  store(edit @temperature, at, row.temperature)
  store(edit @pressure, at, row.pressure)
  store(edit @vapor, at, row.vapor)
  store(edit @droplets, at, row.droplets)
  store(edit @ice, at, row.ice)
  store(edit @rain, at, row.rain)
  store(edit @snow, at, row.snow)
}

// A stretch of a grid, to be read.
pub data View {
  temperature: [F32],
  pressure: [F32],
  vapor: [u32],
  droplets: [u32],
  ice: [u32],
  rain: [u32],
  snow: [u32],
}

pub inline fn View.size(self) -> Size { @temperature.size }

pub spec fn View.is_even(self) -> Bool {
  @temperature.size == @pressure.size == @vapor.size == @droplets.size
    and @droplets.size == @ice.size == @rain.size == @snow.size
}

pub spec fn View.cell(self, i: Int) -> Cell {
  require @is_even(), 0 <= i < @temperature.size

  water = Water {
    vapor: @vapor[i],
    droplets: @droplets[i],
    ice: @ice[i],
    rain: @rain[i],
    snow: @snow[i],
  }

  Cell { temperature: @temperature[i], pressure: @pressure[i], water }
}

pub spec fn View.cells(self) -> List<Cell> {
  opaque

  require @is_even()
  claim result.size == @temperature.size
  claim every i in 0..result.size { identical(result[i], @cell(i)) }

  range_list(0, @temperature.size).map(i => @cell(i))
}

pub inline fn View.prefetch(self, at: Int) {
  @temperature.prefetch(at)
  @pressure.prefetch(at)
  @vapor.prefetch(at)
  @droplets.prefetch(at)
  @ice.prefetch(at)
  @rain.prefetch(at)
  @snow.prefetch(at)
}

internal inline fn View.row(self, at: Size) -> Cells<lanes> {
  proved require @is_even(), at + lanes <= @size()
  claim every k in 0..lanes { identical(result.get(k), @cell(at + k)) }

  Cells {
    temperature: load(@temperature, at),
    pressure: load(@pressure, at),
    vapor: load(@vapor, at),
    droplets: load(@droplets, at),
    ice: load(@ice, at),
    rain: load(@rain, at),
    snow: load(@snow, at),
  }
}

// Returns the last few cells, and then some that hold no water.
internal inline fn View.short_row(self, at: Size) -> Cells<lanes> {
  proved require @is_even(), at < @size() < at + lanes
  claim every k in 0..lanes {
    identical(
      result.get(k),
      if at + k < @size() {
        @cell(at + k)
      } else {
        Cell { temperature: min_temperature, pressure: min_pressure }
      },
    )
  }

  Cells {
    temperature: load_padded(@temperature, at, min_temperature),
    pressure: load_padded(@pressure, at, min_pressure),
    vapor: load_padded(@vapor, at, 0),
    droplets: load_padded(@droplets, at, 0),
    ice: load_padded(@ice, at, 0),
    rain: load_padded(@rain, at, 0),
    snow: load_padded(@snow, at, 0),
  }
}
