import cli
import cloudstep { Report }
import ./sky

// Times six steps of a sky with 65 levels.
data Options {
  columns: Columns = 100_000,  // the Nordic model MEPS has 1014481, which take 6 GB
}

type Columns = u32 where it > 0

Options is cli.Cli

fn main() -> u8 {
  options = cli.read<Options>("bench") catch e { return cli.report(e) }
  var grid = sky.winter(options.columns)
  var report = Report()
  Console.print("{grid.size().with_commas()} cells. The first step also makes the report's memory.")
  for _ in 0..6 {
    start = Clock.monotonic()
    cloudstep.step_in_place(edit grid, edit report, 75s)
    seconds = (Clock.monotonic() - start).float_seconds()
    nanoseconds = seconds * 1e9 / F64(grid.size())
    icing = report.icing_cells().size.with_commas()
    Console.print("{seconds.to_fixed(3)} s, {nanoseconds.to_fixed(1)} ns a cell, icing in {icing}")
  }

  0
}
