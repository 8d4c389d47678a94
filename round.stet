// A round gathers the cells in which something may happen from several rows of a grid, so that no
// lane is spent on clear air. It steps them, and they're then put back where they came from.

import masks
import ./cells { Cells }
import ./physics { is_icing_likely, step_cell }
import ./rows { lanes, pack, ranks, set_lanes }
import ./settings { StepSettings }
import ./tally { Tally, cells_between_checks }

pub const round_rows = cells_between_checks
pub const round_size = round_rows * lanes

// The row that fills a round may not fit, and the rest of its cells then wait for the next one.
const capacity = round_size + lanes

type Place = Int where 0 <= it < round_size

// The cells that `mask` picks from the grid's row at `at`, which are in the round from `place` on.
pub data Pick { at: Size, mask: u16, place: Place }

pub type Round {
  pub readonly before: Cells<capacity> = Cells {},
  pub readonly after: Cells<capacity> = Cells {},
  size: Size where it < capacity = 0,
  picks: [Pick; round_size] = [Pick { at: 0, mask: 0, place: 0 }; round_size],
  picked: Size where it <= round_size = 0,
  // The last pick's cells that didn't fit.
  waiting: u16 = 0,
  // A bit for each place, which is set if icing is likely there after the step.
  icing: u64 = 0,
}

pub fn Round.new() -> Round { Round {} }

pub inline fn Round.is_empty(self) -> Bool { @size == 0 }

pub inline fn Round.is_full(self) -> Bool { @size >= round_size }

pub inline fn Round.rows(self) -> Size { min(@size, round_size).ceil_div(lanes) }

pub inline fn Round.all_picks(self) -> [Pick] { @picks[..@picked] }

// Adds the cells that `mask` picks from a row.
pub inline fn Round.gather(edit self, at: Size, row: Cells<lanes>, mask: u16) {
  require not @is_full()

  (place, order) = (@size, set_lanes(mask))
  pack(edit @before.temperature, place, row.temperature, order)
  pack(edit @before.pressure, place, row.pressure, order)
  pack(edit @before.vapor, place, row.vapor, order)
  pack(edit @before.droplets, place, row.droplets, order)
  pack(edit @before.ice, place, row.ice, order)
  pack(edit @before.rain, place, row.rain, order)
  pack(edit @before.snow, place, row.snow, order)

  @picks[@picked] = Pick { at, mask, place }
  @picked += 1
  @size += mask.count_ones()
}

// Steps the cells that fit, and leaves them in `after`.
pub inline fn Round.step(edit self, edit tally: Tally, settings: StepSettings) {
  @close()
  @icing = 0
  for row in 0..@rows() {
    at = row * lanes
    for k in 0..lanes {
      (cell, account) = step_cell(@before.get(at + k), settings)
      @after.update(at + k, cell)
      tally.add(k, cell.water, account)
    }

    @icing |= u64(masks.bitmask_x16(k => is_icing_likely(@after.get(at + k), settings))) << at
  }

  tally.make_room()
}

// Pads a round that's short, or takes the cells that don't fit out of the last pick.
inline fn Round.close(edit self) {
  if not @is_full() {
    @before.set_row(@size, Cells {})
    @waiting = 0
    return
  }

  edit last = @picks[@picked - 1]
  (rank, room) = (ranks(last.mask), u32(round_size - last.place))
  @waiting = last.mask & masks.bitmask_x16(k => rank[k] >= room)
  last.mask ^= @waiting
}

// Returns those of a pick's cells where icing is likely.
pub inline fn Round.icing_in(self, pick: Pick) -> u16 {
  (rank, bits) = (ranks(pick.mask), u32.wrap(@icing >> pick.place))
  pick.mask & masks.bitmask_x16(k => (bits >> (rank[k] & 15)) & 1 == 1)
}

// Starts the next round, with any cells that were left waiting.
pub inline fn Round.advance(edit self) {
  @picks[0] = Pick { at: @picks[@picked - 1].at, mask: @waiting, place: 0 }
  @picked = Int(@waiting != 0)
  @size = @waiting.count_ones()
  @before.set_row(0, @before.row(round_size))
}
