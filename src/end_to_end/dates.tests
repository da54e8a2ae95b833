// Times that are probably wrong, and how they're listed under Problems.
import server/scenarios { write_file }
import ../main
import ./harness { Folder, amsterdam, at_risk, lists_problems, on_track, shows }

const too_early = "it's dated more than 180 days before any box was packed"

test "a scan in the hour that the clocks repeat counts at the earlier time" with scenarios {
  listed = "scans.csv line 4: the clocks repeat its time, so it was taken as the earlier"
  (time, count, problem) =
    each(("2027-10-31 02:30", " (1)", listed), ("2027-10-31T02:30+02:00", "", "No problems."))
  usual = Folder {}
  folder = Folder {
    orders: usual.orders.replace("01-08", "11-02"),
    boxes: usual.boxes.replace("01-06", "10-31"),
    scans: usual.scans.replace("01-06", "10-31") + "{time},T1,Dock\n",
    temperatures: usual.temperatures.replace("01-06", "10-31"),
  }

  scenarios.run(main.main, autostart: false, settings: [amsterdam], () => {
    program = folder.start(at: "2027-11-01T00:00")
    expect shows(program, "AT RISK O1 Ann 02 Nov 00:00 1 8.07 6.07 8.00")
    expect shows(program, "1 Orders 2 Boxes 3 Problems{count} 1 AT RISK")
    program.type_text("3")
    expect shows(program, problem)
  })
}

test "a scanned box that's packed more than a day from now is listed" with scenarios {
  listed = "boxes.csv: B1 has been scanned, but isn't packed until"

  // It's the only box, so a year's slip also makes each scan too early.
  early = [2, 3].map(line => "scans.csv line {line}: {too_early}")
  (packed, is_scanned, problems) = each<(Str, Bool, List<Text>)>(
    ("2028-01-06 00:00", true, early + ["{listed} 2028-01-06 00:00:00"]),
    ("2028-01-06 00:00", false, [early[0]]),
    ("2027-01-08 00:00:00", true, []),
    ("2027-01-08 00:00:01", true, ["{listed} 2027-01-08 00:00:01"]),
  )
  usual = Folder {}
  boxes = usual.boxes.replace("2027-01-06 00:00", packed)
  scans = if is_scanned { usual.scans } else { "time,item,into\n2027-01-06 00:00,T1,Cold\n" }
  scenarios.run(main.main, autostart: false, () => {
    program = Folder { boxes, scans }.start()
    expect shows(program, "not packed O1 Ann 08 Jan 00:00 1 10.00 10.00 8.00")
    count = if problems.is_empty() { "" } else { " ({problems.size})" }
    expect shows(program, "1 Orders 2 Boxes 3 Problems{count}")
    program.type_text("3")
    expect problems.all(problem => shows(program, problem))
    expect shows(program, "No problems.") == problems.is_empty()
  })
}

test "a scan with last year's date is listed until it's corrected" with scenarios {
  time = each("2026-01-06 06:00", "1970-01-01 06:00")
  usual = Folder {}.scans
  scenarios.run(main.main, autostart: false, () => {
    program = Folder { scans: usual + "{time},T1,Dock\n" }.start()
    expect shows(program, on_track) and shows(program, "1 Orders 2 Boxes 3 Problems (1)")
    program.type_text("3")
    expect shows(program, "scans.csv line 4: {too_early}")

    write_file("data/scans.csv", usual + "2027-01-06 06:00,T1,Dock\n")
    expect shows(program, "No problems.")
    program.type_text("1")
    expect shows(program, at_risk.replace("O1", "O1*"))
  })
}

test "a scan is listed from the second that it's over 180 days early, and counts" with scenarios {
  (time, problem) = each<(Str, Text)>(
    ("2026-07-10 00:00:00", "No problems."),
    ("2026-07-09 23:59:59", "scans.csv line 3: {too_early}"),
  )
  (later, order, box) = each(
    ("2027-01-06 00:00,T1,Cold\n", on_track, "Cold › T1 2 9.50 9.00"),
    ("", "AT RISK O1 Ann 08 Jan 00:00 1 8.00 6.00 8.00", "Dock › T1 20 8.00 6.00"),
  )
  scans = "time,item,into\n2027-01-06 00:00,B1,T1\n{time},T1,Dock\n{later}"
  scenarios.run(main.main, autostart: false, () => {
    program = Folder { scans }.start()
    expect shows(program, order)
    program.type_text("2")
    expect shows(program, "B1 Rose O1 {box}")
    program.type_text("3")
    expect shows(program, problem)
  })
}

test "all the doubts about one scan are listed together" with scenarios {
  (into, last) = each(
    ("Dok", "Dok isn't a known place for T1, so its location became unknown"),
    ("Dock", "it has no line break yet, so it may be half written, but it counts"),
  )
  scans = Folder {}.scans + "2025-10-26 02:30,T1,{into}"
  repeated = "the clocks repeat its time, so it was taken as the earlier"
  scenarios.run(main.main, autostart: false, settings: [amsterdam], () => {
    program = Folder { scans }.start()
    expect lists_problems(program, ["scans.csv line 4: {repeated}; {too_early}; {last}"])
  })
}
