// A hash of answers, by which two builds or two versions can be compared bit for bit.

import cloudstep { Account, Grid, Process }

pub data Digest { value: u64 = 0 }

pub fn Digest.add(edit self, number: Int) {
  @value = (@value.rotate_left(23) ^ u64.wrap(number)) *% 0x9e37_79b9_7f4a_7c15
}

pub fn Digest.add_account(edit self, account: Account) {
  for process in Process.all { @add(account.get(process)) }
}

pub fn Digest.add_grid(edit self, grid: Grid) {
  for temperature in grid.temperature { @add(temperature.bits()) }
  for amounts in [grid.vapor[..], grid.droplets[..], grid.ice[..], grid.rain[..], grid.snow[..]] {
    for units in amounts { @add(units) }
  }
}
