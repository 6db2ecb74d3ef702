// Drives forklifts round a depot, and compares the package's defaults with other settings.
import cli
import roaming { Limits, Settings }
import unicode { Align }
import ./forklift { Tally }

// Simulates forklifts roaming between steel stacks.
data Options {
  forklifts: Size = 10,       // how many to drive
  shift: roaming.Wait = 10m,  // for how long
}

Options is cli.Cli

fn row(title: Text, options: Options, settings: Settings, limits: Limits) -> List<Text> {
  var tally = Tally {}
  for seed in 0..options.forklifts {
    forklift.drive(seed, options.shift, settings, limits, edit tally)
  }

  counts = [
    tally.handovers,
    tally.bounces,
    tally.after_loss,
    tally.delivered,
    tally.forwarded,
    tally.overflowed,
    tally.missed,
    tally.out_of_order,
  ]

  [title] + counts.map(count => count.with_commas()) + ["{tally.longest_wait}"]
}

const headings =
  ",handovers,bounces,forced,delivered,forwarded,overflowed,missed,reordered,worst delay"

fn main() -> u8 {
  options = cli.read<Options>("depot") catch e { return cli.report(e) }
  eager = Settings { margin_db: 0, dwell: 0s, smoothing: 0s }
  rows: List<List<Text>> = [
    headings.split(',').map(heading => "{heading}"),
    row("defaults", options, Settings {}, Limits {}),
    row("no margin", options, eager, Limits {}),
    row("4 places", options, Settings {}, Limits { capacity: 4 }),
  ]

  Console.print(unicode.format_table(rows, [Align.left] + List.filled(9, Align.right)).trim_end())
  0
}
