// These tests run the real main on a fake terminal. Time is simulated, so waiting takes no time.
import sockets { FakeSignals }
import system { FakeEnv, FakeLog, FakeStdin, FakeStdout }
import unix { FakeTerminal }
import ./samples { sample_disk }

with Env = FakeEnv { arguments: ["data", "--cautious-rate", "6"], trusts_arguments: true },
  Fs, Disk, FileInfo = sample_disk(),
  Log = FakeLog.new(),
  Signals = FakeSignals.new(),
  Stdin = FakeStdin { input: [], stays_open: true },
  Stdout, Console = FakeStdout.new(),
  Terminal = FakeTerminal.new()

test "q quits, and the terminal is put back" {
  // If the q were lost, the program would rightly keep running.
  run_as_written()
  Stdin.after(2s, "q")
  expect main() == 0 and Terminal.mode is :normal
  expect Stdout.out.contains("Ledger")
}

test "Ctrl-C isn't a success" {
  run_as_written()
  Stdin.after(1s, "\x03")
  expect main() == 130
}

test "the terminal is put back after SIGTERM" {
  run_as_written()  // If the signal were lost, the program would rightly keep running.
  Signals.after(1s, :term)
  _ = main()
  expect Terminal.mode is :normal and Signals.exit_signal == :term
}

test "it says so if there's no terminal" {
  Terminal.attached = false
  expect main() == 1 and Log.lines.any(line => line.contains("can't use the terminal"))
}

test "a missing file or a bad catalog stops it from starting" {
  run_as_written()
  Fs.files["data/boxes.csv"].extend("B4,Lily,2027-01-01 00:00,9,\n")
  expect main() == 1 and Log.lines.last() == "freshness: boxes.csv line 5: Lily isn't in aging.csv"
  Env.arguments[0] = "elsewhere"
  expect main() == 1 and Log.lines.last() == "freshness: places.csv: no such file or folder"
}

test "a bad option is refused" {
  options = each(
    "",
    "--cautious-rate -1",
    "--cautious-rate 1 --at noon",
    "--cautious-rate 1 --reading-lasts 0s",
    "--cautious-rate 1 --leeway 0s",
    "--cautious-rate 1 --leeway 2",
  )
  Env.arguments = "data {options}".words().map(word => copy word)
  expect main() == 2
}
