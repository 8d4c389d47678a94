// Adds up the accounts of many cells, in 32-bit lanes that are emptied before they can overflow.

import masks
import ./rows { lanes }
import ./water { Account, ByProcess, Process, Water, max_water, process_count }

// A lane may be given this many cells between calls of `make_room`. That's as many as 32 bits can
// count, if each holds `max_water`.
pub const cells_between_checks = 4

// No total can overflow in this many checks.
pub const max_checks = 1 << 26

const high_water = u32.max_value() - cells_between_checks * max_water

pub type Tally {
  recent: [[u32; lanes]; process_count] = [[0; lanes]; process_count],
  // All the water of each lane's recent cells, which is at least what any process moved in them.
  water: [u32; lanes] = [0; lanes],
  earlier: [Int; process_count] = [0; process_count],
  // How often `make_room` has been called.
  pub readonly checks: ProofOnly<Int> = proof_only(0),
}
  claim 0 <= @checks <= max_checks
  claim every units in @earlier { 0 <= units <= @checks * lanes * u32.max_value() }
  claim every row in @recent {
    every lane in 0..lanes { row[lane] <= @water[lane] }
  }

// All that a process moved in the cells that were added.
pub spec fn Tally.moved(self, process: Process) -> Int {
  opaque
  @earlier[Int(process)] + @recent[Int(process)].sum(units => Int(units))
}

// How many more cells a lane can take, however much water they hold.
pub spec fn Tally.room(self, lane: Int) -> Int {
  require 0 <= lane < lanes

  (u32.max_value() - @water[lane]) / max_water
}

pub fn Tally.new() -> Tally {
  claim result.checks == 0
  claim every process: Process { result.moved(process) == 0 }
  claim every lane in 0..lanes { result.room(lane) >= cells_between_checks }

  Tally {}
}

internal inline fn Tally.add(edit self, lane: Int, water: Water, account: Account) {
  require 0 <= lane < lanes, water.total() <= max_water
  proved require @room(lane) >= 1, every process: Process { account.get(process) <= water.total() }
  claim every process: Process {
    @moved(process) == (old self).moved(process) + account.get(process)
  }

  claim every k in 0..lanes { @room(k) >= (old self).room(k) - Int(k == lane) }

  total = water.vapor + water.droplets + water.ice + water.rain + water.snow
  @water[lane] = @water[lane] +% total
  for process in Process.all {
    @recent[Int(process)][lane] = @recent[Int(process)][lane] +% account.get(process)
  }
}

internal inline fn Tally.make_room(edit self) {
  proved require @checks < max_checks
  claim @checks == old @checks + 1
  claim every process: Process { @moved(process) == (old self).moved(process) }
  claim every lane in 0..lanes { @room(lane) >= cells_between_checks }

  @checks = proof_only(@checks + 1)
  if masks.bitmask_x16(k => @water[k] > high_water) == 0 { return }

  for process in Process.all { @earlier[Int(process)] = @total(process) }
  @recent = [[0; lanes]; process_count]
  @water = [0; lanes]
}

pub fn Tally.totals(self) -> ByProcess<Int> {
  claim every process: Process { result.get(process) == @moved(process) }

  ByProcess<Int>.by(process => @total(process))
}

inline fn Tally.total(self, process: Process) -> Int {
  claim result == @moved(process)
  claim 0 <= result <= @earlier[Int(process)] + lanes * u32.max_value()
  claim never panics

  @earlier[Int(process)] + @recent[Int(process)].sum(units => Int(units))
}
