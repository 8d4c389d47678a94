// What a history's lists say of each cell, and what counting a step does to that.

part of history

spec fn cell_in(
  worst: [Grade],
  rained: [Bool],
  times: [Duration],
  starts: [Duration],
  i: Int,
) -> CellHistory {
  require 0 <= i < worst.size, worst.size == rained.size == times.size == starts.size

  CellHistory {
    worst: worst[i],
    had_freezing_rain: rained[i],
    icing_time: times[i],
    first_icing: if worst[i] == :no_icing { none } else { starts[i] },
  }
}

spec fn cells_in(
  worst: [Grade],
  rained: [Bool],
  times: [Duration],
  starts: [Duration],
) -> List<CellHistory> {
  opaque

  require worst.size == rained.size == times.size == starts.size
  claim result.size == worst.size
  claim every i in 0..result.size { result[i] == cell_in(worst, rained, times, starts, i) }

  range_list(0, worst.size).map(i => cell_in(worst, rained, times, starts, i))
}

// What the code makes of a cell, even if the sum is clamped.
spec fn counted(before: CellHistory, now: Duration, report: Report, i: Int) -> CellHistory {
  opaque

  if not (0 <= i < report.size() and report.is_icing(i)) { return before }
  CellHistory {
    worst: if report.grade(i).is_at_least(before.worst) { report.grade(i) } else { before.worst },
    had_freezing_rain: before.had_freezing_rain or report.has_freezing_rain(i),
    icing_time: before.icing_time + report.time(),
    first_icing: if before.worst == :no_icing { now } else { before.first_icing },
  }
}

// A cell has had no more icing than the history covers, so its sum is never clamped.
proof fn count_is_exact(before: CellHistory, now: Duration, report: Report, i: Int) {
  spec after = counted(before, now, report, i)

  require 0 <= i < report.size(), before.fits_in(now), now >= 0s, report.time() > 0s
  require now.micros() + report.time().micros() <= 1 << 60

  claim after.follows(before, now, report, i), after.fits_in(now + report.time())
}

// The set has the cells of this grade or worse, and no other.
spec fn has_just_those(set: CellSet, grades: [Grade], least: Grade) -> Bool {
  opaque
  (every i in set.members() { i < grades.size })
    and every i, grade in grades { set.members().has(i) == grade.is_at_least(least) }
}
