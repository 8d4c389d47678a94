// A round gathers the cells in which something may happen from several rows of a grid, so that no
// lane is spent on clear air. It steps them, and they're then put back where they came from.

import masks
import ./cell { Cell }
import ./cells { Cells }
import ./physics { Drive, drive_of, is_icing_likely, settle, wishes }
import ./rows { lanes, pack, ranks, set_lanes }
import ./saturation { Saturation, over_ice, over_liquid }
import ./settings { StepSettings }
import ./tally { Tally, cells_between_checks }
import ./water { ByProcess, Process, Water }

const round_rows = cells_between_checks
pub const round_size = round_rows * lanes

// The row that fills a round may not fit, and the rest of its cells then wait for the next one.
const capacity = round_size + lanes

type RowNumber = Int where 0 <= it < round_rows
type Place = Int where 0 <= it < round_size

// The cells that `mask` picks from the grid's row at `at`, which are in the round from `place` on.
pub data Pick { at: Size, mask: u16, place: Place }

type Floats = [F32; lanes]

const zeros: Floats = [0.0; lanes]

data Saturations {
  liquid_pressure: Floats = zeros,
  liquid_growth: Floats = zeros,
  ice_pressure: Floats = zeros,
  ice_growth: Floats = zeros,
}

data Drives { liquid_spare: Floats = zeros, ice_spare: Floats = zeros, freezing: Floats = zeros }

pub type Round {
  pub readonly before: Cells<capacity> = Cells {},
  pub readonly after: Cells<capacity> = Cells {},
  // What each stage of the step leaves for the next, for each row.
  saturations: [Saturations; round_rows] = [Saturations {}; round_rows],
  drives: [Drives; round_rows] = [Drives {}; round_rows],
  wanted: [[Floats; 15]; round_rows] = [[zeros; 15]; round_rows],
  size: Size where it < capacity = 0,
  picks: [Pick; round_size] = [Pick { at: 0, mask: 0, place: 0 }; round_size],
  picked: Size where it <= round_size = 0,
  // The last pick's cells that didn't fit.
  waiting: u16 = 0,
  // A bit for each place, which is set if icing is likely there after the step.
  icing: u64 = 0,
}

pub fn Round.new() -> Round { Round {} }

pub inline fn Round.is_empty(self) -> Bool { @size == 0 }

pub inline fn Round.is_full(self) -> Bool { @size >= round_size }

inline fn Round.rows(self) -> Size { min(@size, round_size).ceil_div(lanes) }

pub inline fn Round.all_picks(self) -> [Pick] { @picks[..@picked] }

// Adds the cells that `mask` picks from a row.
pub inline fn Round.gather(edit self, at: Size, row: Cells<lanes>, mask: u16) {
  require not @is_full()

  (place, order) = (@size, set_lanes(mask))
  pack(edit @before.temperature, place, row.temperature, order)
  pack(edit @before.pressure, place, row.pressure, order)
  pack(edit @before.vapor, place, row.vapor, order)
  pack(edit @before.droplets, place, row.droplets, order)
  pack(edit @before.ice, place, row.ice, order)
  pack(edit @before.rain, place, row.rain, order)
  pack(edit @before.snow, place, row.snow, order)

  @picks[@picked] = Pick { at, mask, place }
  @picked += 1
  @size += mask.count_ones()
}

// Steps the cells that fit, and leaves them in `after`. Returns false if any is out of range, and
// then the results mean nothing. It calls `meanwhile` at even intervals.
pub inline fn Round.step(
  edit self,
  edit tally: Tally,
  settings: StepSettings,
  meanwhile: fn(),
) -> Bool {
  @close()

  // A cell's step is one long chain of operations that each wait for the last. So it's cut into
  // stages, whose rows the processor can overlap.
  rows = @rows()
  for row in 0..rows {
    meanwhile()
    @find_saturations(row)
  }

  for row in 0..rows {
    meanwhile()
    @find_drives(row)
  }

  for row in 0..rows {
    meanwhile()
    @find_wishes(row, settings)
  }

  var faults = [u32(0); lanes]
  @icing = 0
  for row in 0..rows {
    meanwhile()
    @settle_row(row, edit faults, edit tally, settings)
  }

  tally.make_room()
  masks.bitmask_x16(k => faults[k] != 0) == 0
}

inline fn Round.find_saturations(edit self, row: RowNumber) {
  edit found = @saturations[row]
  for k in 0..lanes {
    temperature = @before.temperature[row * lanes + k]
    (liquid, ice) = (over_liquid.saturation(temperature), over_ice.saturation(temperature))
    (found.liquid_pressure[k], found.liquid_growth[k]) = (liquid.pressure, liquid.growth)
    (found.ice_pressure[k], found.ice_growth[k]) = (ice.pressure, ice.growth)
  }
}

inline fn Round.find_drives(edit self, row: RowNumber) {
  known = @saturations[row]
  edit found = @drives[row]
  for k in 0..lanes {
    liquid = Saturation { pressure: known.liquid_pressure[k], growth: known.liquid_growth[k] }
    ice = Saturation { pressure: known.ice_pressure[k], growth: known.ice_growth[k] }
    drive = drive_of(@before.get(row * lanes + k), liquid, ice)
    (found.liquid_spare[k], found.ice_spare[k]) = (drive.liquid_spare, drive.ice_spare)
    found.freezing[k] = drive.freezing
  }
}

inline fn Round.find_wishes(edit self, row: RowNumber, settings: StepSettings) {
  known = @drives[row]
  for k in 0..lanes {
    drive = Drive {
      liquid_spare: known.liquid_spare[k],
      ice_spare: known.ice_spare[k],
      freezing: known.freezing[k],
    }

    wanted = wishes(@before.get(row * lanes + k), drive, settings)
    for process in Process.all { @wanted[row][Int(process)][k] = wanted.get(process) }
  }
}

inline fn Round.settle_row(
  edit self,
  row: RowNumber,
  edit faults: [u32; lanes],
  edit tally: Tally,
  settings: StepSettings,
) {
  at = row * lanes
  for k in 0..lanes {
    cell = @before.get(at + k)
    is_in_range = cell.is_in_range()
    faults[k] = if is_in_range { faults[k] } else { 1 }
    water = if is_in_range { cell.water } else { Water {} }
    wanted = ByProcess<F32>.by(process => @wanted[row][Int(process)][k])
    (after, account) = settle(Cell { ..cell, water }, wanted)
    @after.update(at + k, after)
    tally.add(k, water, account)
  }

  @icing |= u64(masks.bitmask_x16(k => is_icing_likely(@after.get(at + k), settings))) << at
}

// Pads a round that's short, or takes the cells that don't fit out of the last pick.
inline fn Round.close(edit self) {
  if not @is_full() {
    @before.set_row(@size, Cells {})
    @waiting = 0
    return
  }

  edit last = @picks[@picked - 1]
  (rank, room) = (ranks(last.mask), u32(round_size - last.place))
  @waiting = last.mask & masks.bitmask_x16(k => rank[k] >= room)
  last.mask ^= @waiting
}

// Returns those of a pick's cells where icing is likely.
pub inline fn Round.icing_in(self, pick: Pick) -> u16 {
  (rank, bits) = (ranks(pick.mask), u32.wrap(@icing >> pick.place))
  pick.mask & masks.bitmask_x16(k => (bits >> (rank[k] & 15)) & 1 == 1)
}

// Starts the next round, with any cells that were left waiting.
pub inline fn Round.advance(edit self) {
  @picks[0] = Pick { at: @picks[@picked - 1].at, mask: @waiting, place: 0 }
  @picked = Int(@waiting != 0)
  @size = @waiting.count_ones()
  @before.set_row(0, @before.row(round_size))
}
