import cli
import cloudstep { History, Process, Report, Settings }
import io
import random
import ../test/digest { Digest }
import ./sky { Cover, Order, Side, Sky }

// Times a forecast's loop. After each step it reads the icing cells, the totals and some accounts.
data Options {
  width: Side = 949,       // columns from west to east
  length: Side = 1069,     // columns from south to north
  cover: Cover = :patchy,  // how the cloud lies
  order: Order = :levels,  // what the grid holds one after another
  steps: u32 = 20,         // each is 75 s
  accounts: u32 = 4000,    // scattered cells to read after each step
  warnings: Bool = false,  // also list the moderate or worse cells, and keep a history
  wet_bulb: Bool = false,  // melt by the wet-bulb temperature
}

Options is cli.Cli { cover as "--cover", order as "--order" }

fn main() -> u8 {
  options = cli.read<Options>("bench") catch e { return cli.report(e) }
  Options { width, length, cover, order, .. } = options
  var grid = Sky { width, length, cover, order }.grid()
  cloudy = grid.snow.count(units => units > 0)
  Console.print("{grid.size().with_commas()} cells, with cloud in {cloudy.with_commas()}")

  settings = Settings { melt_by_wet_bulb: options.wet_bulb }
  var report = Report(), rng = random.new(1), digest = Digest {}
  var stepping = 0s, listing = 0s, reading = 0s
  var history = History(if options.warnings { grid.size() } else { 0 }), warning = WarningTimes {}
  for _ in 0..options.steps {
    start = Clock.monotonic()
    cloudstep.step_in_place(edit grid, edit report, 75s, settings)
    stepped = Clock.monotonic()

    icing = report.icing_cells()
    listed = Clock.monotonic()

    for process in Process.all { digest.add(report.total(process)) }
    for _ in 0..options.accounts { digest.add_account(report.account(rng.below(grid.size()))) }

    stepping += stepped - start
    listing += listed - stepped
    reading += Clock.monotonic() - listed
    digest.add(icing.size)
    digest.add(icing.sum())
    if options.warnings { warning.time(edit history, report, edit digest) }
  }

  digest.add_grid(grid)
  Console.print("The answers' digest is {digest.value.hex(16)}.")
  io.print_error(
    "{seconds(stepping + listing + reading)} in all: {seconds(stepping)} to step, "
      + "{seconds(listing)} to list icing, {seconds(reading)} for totals and accounts\n"
  )
  if options.warnings {
    io.print_error(
      "Warnings took {seconds(warning.listing)} to list from the reports, "
        + "{seconds(warning.adding)} to add them (at most {seconds(warning.slowest_add)} each), "
        + "and {seconds(warning.recalling)} to list from the history\n"
    )
  }

  0
}

data WarningTimes {
  listing: Duration = 0s,
  adding: Duration = 0s,
  slowest_add: Duration = 0s,
  recalling: Duration = 0s,
}

fn WarningTimes.time(edit self, edit history: History, report: Report, edit digest: Digest) {
  start = Clock.monotonic()
  digest.add(report.cells_at_least(:moderate).size)
  listed = Clock.monotonic()
  history.add(report)
  added = Clock.monotonic()
  digest.add(history.cells_at_least(:moderate).size)

  @listing += listed - start
  @adding += added - listed
  @slowest_add = max(@slowest_add, added - listed)
  @recalling += Clock.monotonic() - added
}

fn seconds(time: Duration) -> Text { "{time.float_seconds().to_fixed(3)} s" }
