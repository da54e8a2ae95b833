// freshness FOLDER --cautious-rate RATE
//
// Shows how many vase days each flower box has left, from the CSV files in FOLDER.
import cli
import io
import screen_io { ScreenIo }
import system
import terminal
import zone { Zone }
import extra/term_ui as ui
import ./app { App }
import ./folder { read_files }
import ./ledger { Policy }
import ./records { Records }
import ./sheet { parse_time }
import ./snapshot { Snapshot }
import ./units { Days, Instant, Rate, instant_of }
import ./view

type Lifetime = Duration where it >= 1s, "has to be at least 1s"

// Shows how many vase days each flower box has left, from the CSV files in FOLDER.
data Options {
  folder: cli.File,
  cautious_rate: Rate,           // the vase days that a day without a temperature costs
  reading_lasts: Lifetime = 1h,  // how long a reading counts if no other follows it
  margin: Days = 0.5,            // highlight an order that will have fewer days than this to spare
  at: Text?,                     // stop the clock at this time, such as "2027-01-07 12:00"
}

Options is cli.Cli {
  folder as "FOLDER",
  cautious_rate as "--cautious-rate RATE",
  margin as "--margin DAYS",
  at as "--at TIME"
}

// How long the program has to finish after a signal such as SIGTERM.
const time_to_stop = 5s

// Takes over the terminal, runs the view until it ends, and then puts the terminal back.
fn run_on_screen(edit app: App) -> ui.Ending {
  (ending, received) = terminal.full_screen(time_to_stop, screen => with ScreenIo = screen.io() {
    ui.run(edit app, (edit draft, edit provider) => with ui.View = edit provider {
      view.show(edit draft)
    })
  })

  // If a signal stopped the program, it exits by that signal once main has returned.
  if received is some(signal) { Signals.exit_with_signal(signal) }
  ending
}

fn main() -> u8 {
  options = cli.read<Options>("freshness") catch e { return cli.report(e) }
  local = zone.local(system.time_zone()) catch e { return io.report(2, "freshness: {e}") }
  var stopped_at: Instant? = none
  if options.at is some(text) {
    stopped_at = parse_time(text, local) catch e {
      return cli.report(cli.invalid("freshness", "--at has to be {e.expected}"))
    }
  }

  records = Records.read(read_files(options.folder.path()), local) catch problem {
    return io.report(1, "freshness: {system.unquoted_line(problem.describe())}")
  }

  policy = Policy {
    cautious_rate: options.cautious_rate,
    reading_lasts_seconds: options.reading_lasts.seconds(),
  }

  now = stopped_at else instant_of(Clock.now()) else panic("the year is at most 9999")
  var app = App.new(Frozen.of(Snapshot.new(Frozen.of(records), policy, options.margin, now)), local)
  ending = run_on_screen(edit app) catch e {
    return io.report(1, "freshness: can't use the terminal: {e}")
  }

  match ending {
    :quit => 0
    :interrupted => 130  // as a shell reports Ctrl-C
  }
}
