test "a lane doesn't overflow, even if each cell moves all the water that a cell can hold" {
  var tally = Tally()
  first = each(u32(0), high_water, high_water + 1, max_water)
  amounts = [first] + List.filled(10 * cells_between_checks, u32(max_water))
  for i, units in amounts {
    tally.add(5, Water { ice: units }, Account.by(p => if p == :ice_melting { units } else { 0 }))
    if i % cells_between_checks == 0 { tally.make_room() }
  }

  moved = amounts.sum(units => Int(units))
  expect tally.totals() == ByProcess<Int>.by(p => if p == :ice_melting { moved } else { 0 })
}
