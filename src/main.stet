// freshness FOLDER --cautious-rate RATE
//
// Shows how many vase days each flower box has left, from the CSV files in FOLDER.
import cli
import io
import screen_io { ScreenIo }
import system
import tasks
import terminal
import zone
import extra/term_ui as ui
import ./app { App }
import ./ledger { Policy }
import ./times { parse_time }
import ./units { Days, Instant, Rate }
import ./view
import ./watch { Board, Setup, Updates, follow }

type Lifetime = Duration where it >= 1s, "has to be at least 1s"

// Shows how many vase days each flower box has left, from the CSV files in FOLDER.
data Options {
  folder: cli.File,
  cautious_rate: Rate,           // the vase days that a day without a temperature costs
  reading_lasts: Lifetime = 1h,  // how long a reading counts if no other follows it
  leeway: Lifetime = 2h,         // how long a box can be astray before it's off route
  margin: Days = 0.5,            // highlight an order that will have fewer days than this to spare
  at: Text?,                     // stop the clock at this time, such as "2027-01-07 12:00"
}

Options is cli.Cli {
  folder as "FOLDER",
  cautious_rate as "--cautious-rate RATE",
  margin as "--margin DAYS",
  at as "--at TIME"
}

// How long the program has to finish after a signal such as SIGTERM.
const time_to_stop = 5s

// Takes over the terminal, runs the view until it ends, and then puts the terminal back.
fn run_on_screen(edit app: App, changed: tasks.Notify) -> ui.Ending {
  options = ui.Options { redraw_on: changed }
  (ending, received) = terminal.full_screen(time_to_stop, screen => with ScreenIo = screen.io() {
    ui.run(edit app, options, (edit draft, edit provider) => with ui.View = edit provider {
      draft.receive(Updates.latest())
      view.show(edit draft)
      Updates.ask_for(draft.wanted_rate)
    })
  })

  // If a signal stopped the program, it exits by that signal once main has returned.
  if received is some(signal) { Signals.exit_with_signal(signal) }
  ending
}

fn main() -> u8 {
  options = cli.read<Options>("freshness") catch e { return cli.report(e) }
  local = zone.local(system.time_zone()) catch e { return io.report(2, "freshness: {e}") }
  var stopped_at: Instant? = none
  if options.at is some(text) {
    stopped_at = parse_time(text, local) catch e {
      return cli.report(cli.invalid("freshness", "--at has to be {e.expected}"))
    }
  }

  policy = Policy {
    cautious_rate: options.cautious_rate,
    reading_lasts_seconds: options.reading_lasts.seconds(),
    leeway_seconds: options.leeway.seconds(),
  }

  setup = Setup { folder: options.folder.path(), local, margin: options.margin, stopped_at }
  mark = setup.mark()
  first = setup.first_update(policy) catch problem {
    return io.report(1, "freshness: {system.unquoted_line(problem.describe())}")
  }

  var app = App.new(first, setup.local)
  changed = tasks.Notify.new()
  ending = with Updates = Board { update: first, rate: options.cautious_rate, changed } {
    tasks.cancel_when(
      () => run_on_screen(edit app, changed),
      () => follow(setup, mark, changed),
    ) catch e {
      return io.report(1, "freshness: can't use the terminal: {e}")
    }
  }

  match ending {
    :quit => 0
    :interrupted => 130  // as a shell reports Ctrl-C
  }
}
