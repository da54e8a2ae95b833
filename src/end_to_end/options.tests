// These follow each option from the command line to the figures.
import server/scenarios { HostProcess, start_command, wait, write_file }
import ../main
import ./harness { shows }
import ../samples { files_with }
import ../sheet { Sheet }

fn write_sample(lines: [(Sheet, Str)]) {
  for sheet, contents in files_with(lines) { write_file("data/{sheet.file_name()}", contents) }
}

// The clock is stopped at noon on the sample's first day.
fn start_at_noon(options: Str) -> HostProcess {
  write_sample([])
  start_command("data --at 2027-01-01T12:00 {options}", has_terminal: true)
}

test "--margin says which orders are close, before and after an update" with scenarios {
  // O1 will have exactly 1 day to spare, and O2 1.25.
  (margin, first, second) =
    each(("1", "on track", "on track"), ("1.01", "CLOSE", "on track"), ("1.26", "CLOSE", "CLOSE"))
  scenarios.run(main.main, autostart: false, () => {
    program = start_at_noon("--cautious-rate 6 --reading-lasts 24h --margin {margin}")
    expect shows(program, "{first} O1 Ann 03 Jan 00:00 2 9.75 9.00 8.00")
    expect shows(program, "{second} O2 Bo 02 Jan 12:00 1 8.75 8.25 7.00")

    write_sample([(:boxes, "B4,Rose,2027-01-01 00:00,12,O1"), (:scans, "2027-01-01 00:00,B4,T1")])
    expect shows(program, "{first} O1* Ann 03 Jan 00:00 3 9.75 9.00 8.00")
  })
}

test "the margin is half a day unless it's set" with scenarios {
  // At this rate a box loses half a day each day, with a reading or without.
  (vase_days, expected) = each(
    ("9.5", "on track O1 Ann 03 Jan 00:00 3 ~9.25 ~8.50 8.00"),
    ("9.49", "CLOSE O1 Ann 03 Jan 00:00 3 ~9.24 ~8.49 8.00"),
  )
  scenarios.run(main.main, autostart: false, () => {
    program = start_at_noon("--cautious-rate 0.5")
    write_sample([(:boxes, "B4,Rose,2027-01-01 00:00,{vase_days},O1")])
    expect shows(program, expected)
  })
}

test "--reading-lasts says when the cautious rate takes over, and + raises it" with scenarios {
  // The store's only reading is from midnight.
  (option, at_6, at_7) = each(
    ("", "MISSED O2 Bo 02 Jan 12:00 1 ~6.22 ~0.22", "MISSED O2 Bo 02 Jan 12:00 1 ~5.77 ~-1.23"),
    (
      "--reading-lasts 6h",
      "AT RISK O2 Bo 02 Jan 12:00 1 ~7.37 ~1.37",
      "AT RISK O2 Bo 02 Jan 12:00 1 ~7.12 ~0.12",
    ),
  )
  scenarios.run(main.main, autostart: false, () => {
    program = start_at_noon("--cautious-rate 6 {option}")
    expect shows(program, "{at_6} 7.00")
    program.type_text("++++")
    expect shows(program, "{at_7} 7.00")
    expect shows(program, "Figures are vase days. ~ includes estimated time. Cautious rate: 7")
  })
}

test "without --at, the screen follows the clock with no key pressed" with scenarios {
  scenarios.run(main.main, autostart: false, () => {
    write_sample([])
    program = start_command("data --cautious-rate 6", has_terminal: true)
    expect shows(program, "Flower Freshness Ledger as of Mon 01 Mar 2027 09:00 UTC")
    wait(2m)
    expect shows(program, "Flower Freshness Ledger as of Mon 01 Mar 2027 09:02 UTC")
  })
}

test "the files' times and --at are in the machine's time zone" with scenarios {
  scenarios.run(main.main, autostart: false, settings: ["TZ=EAT-3"], () => {
    program = start_at_noon("--cautious-rate 6 --reading-lasts 24h")
    expect shows(program, "Flower Freshness Ledger as of Fri 01 Jan 2027 12:00 EAT")
    expect shows(program, "on track O1 Ann 03 Jan 00:00 2 9.75 9.00 8.00")

    write_sample([(:scans, "2027-01-01T03:00Z,T1,Hall")])
    expect shows(program, "AT RISK O1* Ann 03 Jan 00:00 2 8.87 2.87 8.00")
  })
}
