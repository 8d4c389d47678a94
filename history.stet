// Follows the icing in each cell through a forecast, from the reports of its steps.

part proofs/history

import parallel
import ./cell_set { CellSet, list_cells }
import ./icing { Grade }
import ./report { Report }

// Sums of durations are clamped to this, and would then be wrong with no warning.
const longest = (1 << 60) * 1us

// How many cells one core looks through at a time, to list them.
const part_size = 1 << 16

// What a history knows of one cell. As it is with no fields given, the cell has never had icing.
pub data CellHistory {
  worst: Grade = :no_icing,
  had_freezing_rain: Bool = false,
  // How long icing has been likely, in all.
  icing_time: Duration = 0s,
  // The time that the history covered before the first step that counted as icing.
  first_icing: Duration? = none,
}

pub type HistoryError = other_size | too_long

HistoryError is Shown {
  fn text(self) -> Text {
    match self {
      :other_size => "the report doesn't have as many cells as the history"
      :too_long => "the history would cover more time than a duration can hold"
    }
  }
}

// It has a list for each answer, which takes 18 bytes a cell. A list of records would be padded.
pub type History {
  covered: Duration,
  worst: List<Grade>,
  rained: List<Bool>,
  times: List<Duration>,
  // A start only means something if the cell's worst grade is icing.
  starts: List<Duration>,
}
  claim @covered >= 0s, @worst.size == @rained.size == @times.size == @starts.size
  claim every i in 0..@worst.size {
    cell_in(@worst, @rained, @times, @starts, i).fits_in(@covered)
  }

// A cell's icing lies within the time that's covered, and its answers agree on whether it had any.
pub spec fn CellHistory.fits_in(self, covered: Duration) -> Bool {
  if @first_icing is some(start) {
    @worst != :no_icing
      and start >= 0s
      and @icing_time > 0s
      and start.micros() + @icing_time.micros() <= covered.micros()
  } else {
    self == CellHistory {}
  }
}

// Says whether it's `before` with cell i of the report counted, in a step that began at `now`.
pub spec fn CellHistory.follows(
  self,
  before: CellHistory,
  now: Duration,
  report: Report,
  i: Int,
) -> Bool {
  require 0 <= i < report.size()

  is_icing = report.is_icing(i)
  Int(@worst) == max(Int(before.worst), Int(report.grade(i)))
    and @had_freezing_rain == (before.had_freezing_rain or report.has_freezing_rain(i))
    and @icing_time.micros()
      == before.icing_time.micros() + if is_icing { report.time().micros() } else { 0 }
    and if is_icing and before.first_icing is none {
      @first_icing == now
    } else {
      @first_icing == before.first_icing
    }
}

// Starts a history of this many cells, which covers no time.
pub fn History.new(cells: Size) -> History {
  claim result.size() == cells, result.time() == 0s
  claim every i in 0..cells { result.cell(i) == CellHistory {} }

  History {
    covered: 0s,
    worst: written_out(cells, Grade.no_icing),
    rained: written_out(cells, false),
    times: written_out(cells, 0s),
    starts: written_out(cells, 0s),
  }
}

// `List.filled` alone leaves zeros untouched, and the first report would then take several steps'
// time to add. `parallel.filled_by` needs the memory twice over for durations.
fn written_out<T: Plain>(size: Size, value: T) -> List<T> {
  claim result.size == size
  claim every item in result { identical(item, value) }

  var items = List.filled(size, value)
  parallel.each_index(size, i => { items[i] = value })
  items
}

// Returns the number of cells.
pub fn History.size(self) -> Size { @worst.size }

// Returns the time that it covers.
pub fn History.time(self) -> Duration { @covered }

pub fn History.cell(self, i: Int) -> CellHistory {
  require 0 <= i < @size()
  claim never panics
  claim terminates
  claim result.fits_in(@time())

  CellHistory {
    worst: @worst[i],
    had_freezing_rain: @rained[i],
    icing_time: @times[i],
    first_icing: if @worst[i] == :no_icing { none } else { @starts[i] },
  }
}

// Returns the cells whose worst is this grade or worse, in order.
pub fn History.cells_at_least(self, grade: Grade) -> List<Int> {
  claim never panics
  claim every j in 1..result.size { result[j - 1] < result[j] }
  claim every i in result { 0 <= i < @size() and @cell(i).worst.is_at_least(grade) }
  claim every i in 0..@size() {
    if @cell(i).worst.is_at_least(grade) { result.has(i) }
  }

  // With `parallel.filled_by`, an importer would have to prove that memory doesn't run out.
  var found = List.filled(@size().ceil_div(part_size), CellSet())
  parallel.each_index(found.size, n => {
    invariant every m in 0..n {
      has_just_those(found[m], @worst.chunk_up_to(m, part_size), grade)
    }

    found[n] = at_least(@worst.chunk_up_to(n, part_size), grade)
  })

  var sets = List<read CellSet>()
  for set in found { sets.push(set) }
  list_cells(sets, part_size, proof_only(@size()))
}

simd fn at_least(grades: [Grade], least: Grade) -> CellSet {
  claim never panics
  claim has_just_those(result, grades, least)

  CellSet.of(grades.size, i => grades[i].is_at_least(least))
}

// Counts a step for its whole length, at the grades with which it ended. If it fails, it has
// changed nothing.
pub fn History.add(edit self, report: Report) fails HistoryError {
  spec total = (old self).time().micros() + report.time().micros()

  claim never panics
  claim terminates
  claim succeeds == (report.size() == (old self).size() and total <= 1 << 60)
  claim if fails error {
    (error == :other_size) == (report.size() != (old self).size())
  }

  claim if fails or report.time() == 0s { identical(self, old self) }
  claim @size() == (old self).size()
  claim if succeeds { @time().micros() == total }
  claim if succeeds and report.time() > 0s {
    every i in 0..@size() {
      @cell(i).follows((old self).cell(i), (old self).time(), report, i)
    }
  }

  // No warning is ever taken back.
  claim every i in 0..@size() {
    was = (old self).cell(i)
    @cell(i).worst.is_at_least(was.worst)
      and (was.first_icing is none or @cell(i).first_icing == was.first_icing)
  }

  if report.size() != @size() { fail :other_size }
  if report.time() > longest - @covered { fail :too_long }
  if report.time() == 0s { return }

  spec before = cells_in(@worst, @rained, @times, @starts)
  count_batches(edit @worst, edit @rained, edit @times, edit @starts, @covered, report)
  spec after = cells_in(@worst, @rained, @times, @starts)
  prove every i in 0..after.size {
    after[i].follows(before[i], @covered, report, i) and after[i].fits_in(@covered + report.time())
  } by {
    count_is_exact(before[i], @covered, report, i)
  }

  @covered += report.time()
}

fn count_batches(
  edit worst: [Grade],
  edit rained: [Bool],
  edit times: [Duration],
  edit starts: [Duration],
  now: Duration,
  report: Report,
) {
  proved require report.size() == worst.size == rained.size == times.size == starts.size
  spec before = old cells_in(worst, rained, times, starts)
  claim never panics
  claim every i, cell in cells_in(worst, rained, times, starts) {
    cell == counted(before[i], now, report, i)
  }

  size = report.batch_size()
  parallel.each_index(report.size().ceil_div(size), n => {
    invariant every i, cell in cells_in(worst, rained, times, starts) {
      cell == if i < n * size { counted(before[i], now, report, i) } else { before[i] }
    }

    count_batch(
      edit worst.chunk_up_to(n, size),
      edit rained.chunk_up_to(n, size),
      edit times.chunk_up_to(n, size),
      edit starts.chunk_up_to(n, size),
      now,
      report,
      n,
    )
  })
}

// The lists are batch n's parts of the history's. Only the cells that have icing are touched.
fn count_batch(
  edit worst: [Grade],
  edit rained: [Bool],
  edit times: [Duration],
  edit starts: [Duration],
  now: Duration,
  report: Report,
  n: Size,
) {
  spec offset = n * report.batch_size()
  proved require 0 < worst.size == min(report.batch_size(), report.size() - offset)
  proved require worst.size == rained.size == times.size == starts.size
  spec before = old cells_in(worst, rained, times, starts)
  claim never panics
  claim every i, cell in cells_in(worst, rained, times, starts) {
    cell == counted(before[i], now, report, offset + i)
  }

  (first, icing) = (n * report.batch_size(), report.icing_in_batch(n))
  for at, i in icing {
    invariant every j, cell in cells_in(worst, rained, times, starts) {
      cell
        == if icing[..at].has(j) { counted(before[j], now, report, first + j) } else { before[j] }
    }

    grade = report.grade(first + i)
    if worst[i] == :no_icing { starts[i] = now }
    if grade.is_at_least(worst[i]) { worst[i] = grade }
    rained[i] = rained[i] | report.has_freezing_rain(first + i)
    times[i] += report.time()
  }
}
