const mild = Cell { temperature: 280.0, pressure: 90_000.0, water: Water { vapor: 5_000_000 } }

test "a grid gives back the cells that it was made of" (temperatures: [u8], water: Water) {
  cells = temperatures.map(t => Cell { temperature: F32(t), pressure: F32(t) + 0.5, water })
  grid = Grid.of(cells)
  expect List.filled_by(grid.size(), i => grid.cell(i)) == cells
}

test "a grid is refused if any one list is longer" {
  var grid = Grid.of([mild, mild])
  match each(0..7) {
    0 => grid.temperature.push(280.0)
    1 => grid.pressure.push(90_000.0)
    2 => grid.vapor.push(0)
    3 => grid.droplets.push(0)
    4 => grid.ice.push(0)
    5 => grid.rain.push(0)
    else => grid.snow.push(0)
  }

  expect grid.check() fails :uneven_lists
}

test "the first bad cell is named, wherever it is" {
  at = each(0..70)
  var grid = Grid.of(List.filled(71, mild))
  grid.check()
  grid.snow[70] = u32.max_value()
  expect grid.check() fails :bad_cell(70, :too_much_water)
  grid.pressure[at] = F32.nan()
  expect grid.check() fails :bad_cell(at, :pressure)
}

test "each failure says what's wrong" {
  expect "{GridError.uneven_lists}" == "the grid's lists aren't all the same size"
  expect "{GridError.bad_cell(3, :temperature)}" == "cell 3's temperature isn't from 140 to 350 K"
  expect "{GridError.bad_cell(3, :pressure)}" == "cell 3's pressure isn't from 1 to 120,000 Pa"
  expect "{GridError.bad_cell(3, :too_much_water)}"
    == "cell 3 has more than a kilogram of water in a kilogram"
}
