// A round gathers the cells in which something may happen from several rows of a grid, so that no
// lane is spent on clear air. It steps them, and they're then put back where they came from.

part proofs/round

import masks
import ./answers { account_of, after_step, moved_in }
import ./cell { Cell }
import ./cells { Cells }
import ./icing { Mark, has_mark, mark_count }
import ./physics { Drive, drive_of, settle, step_cell, wishes }
import ./rivals { Rival, Wishes, rival_count }
import ./rows { has_lane, lanes, pack, picked_cells, rank_in, ranks, same_cells, set_lanes }
import ./saturation { Saturation, over_ice, over_liquid }
import ./settings { StepSettings }
import ./tally { Tally, cells_between_checks, max_checks }
import ./water { Process, Water }

// Each row gives a cell to each of the tally's lanes, and the tally only makes room after a round.
// So a round can have no more rows than this. Its cells then also fit a mark's 64 bits.
const round_rows = cells_between_checks
pub const round_size = round_rows * lanes

// The row that fills a round may not fit, and the rest of its cells then wait for the next one.
const capacity = round_size + lanes

// A round finds its saturations, its drives and its wishes, and then settles.
const stage_count = 4

type RowNumber = Int where 0 <= it < round_rows
type Place = Int where 0 <= it < round_size

// One stage of one row.
pub type Turn = Int where 0 <= it < stage_count * round_rows

// The cells that `mask` picks from the grid's row at `at`, which are in the round from `place` on.
pub data Pick { at: Size, mask: u16, place: Place }

type Floats = [F32; lanes]

const zeros: Floats = [0.0; lanes]

data Saturations {
  liquid_pressure: Floats = zeros,
  liquid_growth: Floats = zeros,
  ice_pressure: Floats = zeros,
  ice_growth: Floats = zeros,
}

data Drives { liquid_spare: Floats = zeros, ice_spare: Floats = zeros, freezing: Floats = zeros }

pub type Round {
  pub readonly before: Cells<capacity> = Cells {},
  pub readonly after: Cells<capacity> = Cells {},
  // What each stage of the step leaves for the next, for each row.
  saturations: [Saturations; round_rows] = [Saturations {}; round_rows],
  drives: [Drives; round_rows] = [Drives {}; round_rows],
  wanted: [[Floats; rival_count]; round_rows] = [[zeros; rival_count]; round_rows],
  size: Size where it < capacity = 0,
  picks: [Pick; round_size] = [Pick { at: 0, mask: 0, place: 0 }; round_size],
  picked: Size where it <= round_size = 0,
  // The last pick's cells that didn't fit.
  waiting: u16 = 0,
  // For each mark, a bit for each place, which is set if that cell has the mark after the step.
  marks: [u64; mark_count] = [0; mark_count],
  // Where in the batch each of its cells came from.
  pub readonly sources: ProofOnly<List<Int>> = proof_only([]),
}

pub fn Round.new() -> Round {
  claim result.is_open() and result.sources == []

  Round {}
}

// While cells are being gathered, the picks list all of them.
pub spec fn Round.is_open(self) -> Bool {
  @sources.size == @size and are_picks_of(@picks[..@picked], @sources)
}

// After a step, they list just the cells that it took.
pub spec fn Round.is_closed(self) -> Bool {
  @sources.size == @size
    and @picked > 0
    and are_picks_of(@picks[..@picked], @sources[..@count()])
    and @sources[@count()..] == picked_cells(@picks[@picked - 1].at, @waiting)
}

// Each pick's cells follow the last one's, and together they're `sources`.
pub spec fn are_picks_of(picks: [Pick], sources: [Int]) -> Bool {
  opaque
  start_of(picks, 0, sources) == 0 and every p, pick in picks {
    pick.at % lanes == 0
      and p <= pick.place < start_of(picks, p + 1, sources) <= sources.size
      and sources[pick.place..start_of(picks, p + 1, sources)] == picked_cells(pick.at, pick.mask)
  }
}

// Where a pick's cells start among the sources. After the last pick, that's their end.
pub spec fn start_of(picks: [Pick], p: Int, sources: [Int]) -> Int {
  if picks.get(p) is some(pick) { pick.place } else { sources.size }
}

// Says whether each of its cells is the one in `cells` that it came from.
pub spec fn Round.is_taken_from(self, cells: [Cell]) -> Bool {
  @sources.size == @size and every j, source in @sources {
    0 <= source < cells.size and identical(@before.get(j), cells[source])
  }
}

pub inline fn Round.is_empty(self) -> Bool { @size == 0 }

pub inline fn Round.is_full(self) -> Bool { @size >= round_size }

inline fn Round.rows(self) -> Size { min(@size, round_size).ceil_div(lanes) }

// How many of its cells a step takes.
pub spec fn Round.count(self) -> Int { min(@size, round_size) }

pub spec fn Round.is_marked(self, place: Int, mark: Mark) -> Bool {
  has_bit(@marks[Int(mark)], place)
}

pub inline fn Round.has_any(self, mark: Mark) -> Bool {
  claim result or every j in 0..round_size { not @is_marked(j, mark) }

  @marks[Int(mark)] != 0
}

// Says whether `after` and the marks have the answers for the first few cells.
pub spec fn Round.has_answers(self, count: Int, settings: StepSettings) -> Bool {
  require 0 <= count <= round_size

  (every j in 0..count { is_answer(@before.get(j), @after.get(j), settings) })
    and every mark: Mark {
      every j in 0..count { @is_marked(j, mark) == has_mark(@stepped(j), mark, settings) }
    }
}

// A round's `after` has no pressures.
pub spec fn is_answer(before: Cell, after: Cell, settings: StepSettings) -> Bool {
  identical(after_step(before, settings), Cell { ..after, pressure: before.pressure })
}

pub inline fn Round.stepped(self, place: Place) -> Cell {
  Cell { ..@after.get(place), pressure: @before.pressure[place] }
}

pub inline fn Round.all_picks(self) -> [Pick] { @picks[..@picked] }

// Adds the cells that `mask` picks from a row.
internal inline fn Round.gather(edit self, at: Size, row: Cells<lanes>, mask: u16) {
  require not @is_full()
  proved require @is_open(), at % lanes == 0, mask != 0
  claim @is_open(), @sources == old @sources + picked_cells(at, mask)
  claim every j in 0..old @size { identical(@before.get(j), (old self).before.get(j)) }
  claim every j in old @size..@size { identical(@before.get(j), row.get(@sources[j] - at)) }

  (place, order) = (@size, set_lanes(mask))
  pack(edit @before.temperature, place, row.temperature, order)
  pack(edit @before.pressure, place, row.pressure, order)
  pack(edit @before.vapor, place, row.vapor, order)
  pack(edit @before.droplets, place, row.droplets, order)
  pack(edit @before.ice, place, row.ice, order)
  pack(edit @before.rain, place, row.rain, order)
  pack(edit @before.snow, place, row.snow, order)

  @picks[@picked] = Pick { at, mask, place }
  @picked += 1
  @size += mask.count_ones()
  @sources = proof_only(@sources + picked_cells(at, mask))
  proof pick_is_added((old @picks)[..old @picked], old @sources, Pick { at, mask, place })
  prove @picks[..@picked] == (old @picks)[..old @picked] + [Pick { at, mask, place }]
}

// Steps the cells that fit, and leaves them in `after`. Returns false if any is out of range, and
// then the results mean nothing. It calls `meanwhile` at even intervals, and counts those turns.
internal inline fn Round.step(
  edit self,
  edit tally: Tally,
  settings: StepSettings,
  meanwhile: fn(Turn),
) -> Bool {
  spec cells = (old self).before.first((old self).count())
  proved require @is_open(), not @is_empty()
  proved require every k in 0..lanes { tally.room(k) >= round_rows }, tally.checks < max_checks
  claim @is_closed(), @size == old @size, @sources == old @sources
  claim every j in 0..@size { identical(@before.get(j), (old self).before.get(j)) }
  claim result == every cell in cells { cell.is_in_range() }
  claim if result { @has_answers(@count(), settings) }
  claim if result {
    every process: Process {
      tally.moved(process) == (old tally).moved(process) + moved_in(cells, settings, process)
    }
  }

  claim every k in 0..lanes { tally.room(k) >= round_rows }, tally.checks == old tally.checks + 1

  @close()

  // A cell's step is one long chain of operations that each wait for the last. So it's cut into
  // stages, whose rows the processor can overlap.
  rows = @rows()
  for row in 0..rows {
    invariant every r in 0..row { are_saturations(@saturations[r], @before, r) }

    meanwhile(row)
    @find_saturations(row)
  }

  for row in 0..rows {
    invariant every r in 0..row { are_drives(@drives[r], @before, r) }

    meanwhile(rows + row)
    @find_drives(row)
  }

  for row in 0..rows {
    invariant every r in 0..row { are_wishes(@wanted[r], @before, r, settings) }

    meanwhile(2 * rows + row)
    @find_wishes(row, settings)
  }

  var faults = [u32(0); lanes]
  @marks = [0; mark_count]
  for row in 0..rows {
    invariant every k in 0..lanes { tally.room(k) >= round_rows - row }
    invariant is_clean(faults) == are_in_range(@before, row * lanes)
    invariant are_unmarked(@marks, row * lanes)
    invariant if is_clean(faults) { @has_answers(row * lanes, settings) }
    invariant if is_clean(faults) {
      every process: Process {
        tally.moved(process)
          == (old tally).moved(process) + moved_before(@before, row * lanes, settings, process)
      }
    }

    meanwhile(3 * rows + row)
    @settle_row(row, edit faults, edit tally, settings)
  }

  proof padding_moves_nothing(@before, @count(), rows * lanes, settings)
  prove identical(cells, @before.first(@count()))
  tally.make_room()
  masks.bitmask_x16(k => faults[k] != 0) == 0
}

inline fn Round.find_saturations(edit self, row: RowNumber) {
  claim are_saturations(@saturations[row], @before, row)
  claim every r in 0..round_rows {
    r == row or identical(@saturations[r], (old self).saturations[r])
  }

  edit found = @saturations[row]
  for k in 0..lanes {
    temperature = @before.temperature[row * lanes + k]
    (liquid, ice) = (over_liquid.saturation(temperature), over_ice.saturation(temperature))
    (found.liquid_pressure[k], found.liquid_growth[k]) = (liquid.pressure, liquid.growth)
    (found.ice_pressure[k], found.ice_growth[k]) = (ice.pressure, ice.growth)
  }
}

inline fn Round.find_drives(edit self, row: RowNumber) {
  proved require are_saturations(@saturations[row], @before, row)
  claim are_drives(@drives[row], @before, row)
  claim every r in 0..round_rows { r == row or identical(@drives[r], (old self).drives[r]) }

  known = @saturations[row]
  edit found = @drives[row]
  for k in 0..lanes {
    liquid = Saturation { pressure: known.liquid_pressure[k], growth: known.liquid_growth[k] }
    ice = Saturation { pressure: known.ice_pressure[k], growth: known.ice_growth[k] }
    drive = drive_of(@before.get(row * lanes + k), liquid, ice)

    (found.liquid_spare[k], found.ice_spare[k]) = (drive.liquid_spare, drive.ice_spare)
    found.freezing[k] = drive.freezing
  }
}

inline fn Round.find_wishes(edit self, row: RowNumber, settings: StepSettings) {
  proved require are_drives(@drives[row], @before, row)
  claim are_wishes(@wanted[row], @before, row, settings)
  claim every r in 0..round_rows { r == row or identical(@wanted[r], (old self).wanted[r]) }

  known = @drives[row]
  for k in 0..lanes {
    drive = Drive {
      liquid_spare: known.liquid_spare[k],
      ice_spare: known.ice_spare[k],
      freezing: known.freezing[k],
    }

    wanted = wishes(@before.get(row * lanes + k), drive, settings)
    prove identical(wanted, wishes_in(@before.get(row * lanes + k), settings))

    for rival in Rival.all { @wanted[row][Int(rival)][k] = wanted.get(rival) }
  }
}

inline fn Round.settle_row(
  edit self,
  row: RowNumber,
  edit faults: [u32; lanes],
  edit tally: Tally,
  settings: StepSettings,
) {
  spec start = row * lanes
  proved require are_wishes(@wanted[row], @before, row, settings)
  proved require every k in 0..lanes { tally.room(k) >= 1 }
  proved require are_unmarked(@marks, start)
  claim every k in 0..lanes { tally.room(k) >= (old tally).room(k) - 1 }
  claim are_unmarked(@marks, start + lanes)
  claim is_clean(faults)
    == (is_clean(old faults) and every j in start..start + lanes { @before.get(j).is_in_range() })
  claim if is_clean(faults) and (old self).has_answers(start, settings) {
    @has_answers(start + lanes, settings)
  }

  claim if is_clean(faults) {
    every process: Process {
      tally.moved(process) - moved_before(@before, start + lanes, settings, process)
        == (old tally).moved(process) - moved_before(@before, start, settings, process)
    }
  }

  at = row * lanes
  for k in 0..lanes {
    invariant every j in 0..lanes { tally.room(j) >= (old tally).room(j) - Int(j < k) }

    invariant every j in 0..at { identical(@after.get(j), (old self).after.get(j)) }
    invariant every j in at..at + k {
      if @before.get(j).is_in_range() { is_answer(@before.get(j), @after.get(j), settings) }
    }

    invariant if every j in at..at + k { @before.get(j).is_in_range() } {
      every process: Process {
        tally.moved(process) - moved_before(@before, at + k, settings, process)
          == (old tally).moved(process) - moved_before(@before, at, settings, process)
      }
    }

    cell = @before.get(at + k)
    is_in_range = cell.is_in_range()
    faults[k] = if is_in_range { faults[k] } else { 1 }
    water = if is_in_range { cell.water } else { Water {} }
    wanted = Wishes.by(rival => @wanted[row][Int(rival)][k])
    (after, account) = settle(Cell { ..cell, water }, wanted, settings)
    prove if is_in_range {
      identical(after, after_step(cell, settings)) and account == account_of(cell, settings)
    } by {
      prove identical(wanted, wishes_in(cell, settings))
      stages_make_a_step(cell, settings)
    }

    @after.update(at + k, after)
    tally.add(k, water, account)
  }

  // A loop over the marks wouldn't be vectorized.
  @mark_row(row, :icing, settings)
  @mark_row(row, :moderate, settings)
  @mark_row(row, :severe, settings)
  @mark_row(row, :freezing_rain, settings)
}

inline fn Round.mark_row(edit self, row: RowNumber, mark: Mark, settings: StepSettings) {
  at = row * lanes
  found = masks.bitmask_x16(k => has_mark(@stepped(at + k), mark, settings))
  @marks[Int(mark)] |= u64(found) << at
}

// Pads a round that's short, or takes the cells that don't fit out of the last pick.
inline fn Round.close(edit self) {
  proved require @is_open(), not @is_empty()
  claim @is_closed(), @size == old @size, @sources == old @sources
  claim every j in 0..@size { identical(@before.get(j), (old self).before.get(j)) }
  claim every j in @size..min(@size + lanes, round_size) { is_padding(@before.get(j)) }

  if not @is_full() {
    @before.set_row(@size, Cells {})
    @waiting = 0
    return
  }

  edit last = @picks[@picked - 1]
  (rank, room) = (ranks(last.mask), u32(round_size - last.place))
  @waiting = last.mask & masks.bitmask_x16(k => rank[k] >= room)
  last.mask ^= @waiting
  proof last_pick_is_cut((old @picks)[..@picked], @sources, @waiting)
}

// Returns those of a pick's cells that have the mark.
internal inline fn Round.marked_in(self, pick: Pick, mark: Mark) -> u16 {
  proved require pick.place + pick.mask.count_ones() <= round_size
  claim every k in 0..lanes {
    has_lane(result, k)
      == (has_lane(pick.mask, k) and @is_marked(pick.place + rank_in(pick.mask, k), mark))
  }

  (rank, bits) = (ranks(pick.mask), u32.wrap(@marks[Int(mark)] >> pick.place))
  pick.mask & masks.bitmask_x16(k => (bits >> (rank[k] & (lanes - 1))) & 1 == 1)
}

// Starts the next round, with any cells that were left waiting.
internal inline fn Round.advance(edit self) {
  proved require @is_closed()
  claim @is_open(), @sources == (old @sources)[(old self).count()..]
  claim every j in 0..@size {
    identical(@before.get(j), (old self).before.get(round_size + j))
  }

  @sources = proof_only(@sources[@count()..])
  @picks[0] = Pick { at: @picks[@picked - 1].at, mask: @waiting, place: 0 }
  @picked = Int(@waiting != 0)
  @size = @waiting.count_ones()
  @before.set_row(0, @before.row(round_size))
}
