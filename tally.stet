// Adds up the accounts of many cells, in 32-bit lanes that are emptied before they can overflow.

import masks
import ./rows { lanes }
import ./water { Account, ByProcess, Process, Water, max_water }

// A lane may be given this many cells between calls of `make_room`.
pub const cells_between_checks = 4

const high_water = u32.max_value() - cells_between_checks * max_water

pub type Tally {
  recent: [[u32; lanes]; 15] = [[0; lanes]; 15],
  // All the water of each lane's recent cells, which is at least what any process moved in them.
  water: [u32; lanes] = [0; lanes],
  earlier: [Int; 15] = [0; 15],
}

pub fn Tally.new() -> Tally { Tally {} }

pub inline fn Tally.add(edit self, lane: Int, water: Water, account: Account) {
  require 0 <= lane < lanes, water.total() <= max_water

  total = water.vapor + water.droplets + water.ice + water.rain + water.snow
  @water[lane] = @water[lane] +% total
  for process in Process.all {
    @recent[Int(process)][lane] = @recent[Int(process)][lane] +% account.get(process)
  }
}

pub inline fn Tally.make_room(edit self) {
  if masks.bitmask_x16(k => @water[k] > high_water) == 0 { return }

  for process in Process.all { @earlier[Int(process)] = @total(process) }
  @recent = [[0; lanes]; 15]
  @water = [0; lanes]
}

pub fn Tally.totals(self) -> ByProcess<Int> { ByProcess<Int>.by(process => @total(process)) }

inline fn Tally.total(self, process: Process) -> Int {
  @earlier[Int(process)] + @recent[Int(process)].sum(units => Int(units))
}
