// These run the real main on the files of one order, and check that it looks no better than it is.
import server/scenarios { HostProcess, start_command, write_file }
import ./main
import ./options { shows }

// Each text is a file. The box has spent a day on a trolley in the cold room.
pub data Folder {
  places: Str = "place,kind\nCold,room\nDock,room\nT1,trolley\n",
  aging: Str = "flower,celsius,rate\nRose,2,0.5\nRose,20,2\nRose,30,6\n",
  routes: Str? = none,
  orders: Str = "order,customer,due,promised_days,delivered\nO1,Ann,2027-01-08 00:00,8,\n",
  boxes: Str = "box,flower,packed,vase_days,order\nB1,Rose,2027-01-06 00:00,10,O1\n",
  scans: Str = "time,item,into\n2027-01-06 00:00,B1,T1\n2027-01-06 00:00,T1,Cold\n",
  temperatures: Str = "time,place,celsius\n2027-01-06 00:00,Cold,2\n2027-01-06 00:00,Dock,20\n",
  is_latin_1: Bool = false,
}

fn Folder.write(self, name: Str, text: Str) {
  bytes = if @is_latin_1 { text.char_list().map(char => u8(Int(char))) } else { copy text.bytes }
  write_file("data/{name}.csv", bytes)
}

pub fn Folder.start(self, at: Str = "2027-01-07T00:00", options: Str = "") -> HostProcess {
  @write("places", @places)
  @write("aging", @aging)
  if @routes is some(routes) { @write("routes", routes) }
  @write("orders", @orders)
  @write("boxes", @boxes)
  @write("scans", @scans)
  @write("temperatures", @temperatures)
  start_command(
    "data --cautious-rate 3 --reading-lasts 72h --at {at} {options}",
    has_terminal: true,
  )
}

const on_track = "on track O1 Ann 08 Jan 00:00 1 9.50 9.00 8.00"
const at_risk = "AT RISK O1 Ann 08 Jan 00:00 1 8.37 6.37 8.00"
const too_early = "it's dated more than 180 days before any box was packed"

fn boxes_with_notes(first: Str, second: Str) -> Text {
  """
    box,flower,packed,vase_days,order,note
    B1,Rose,2027-01-06 00:00,10,O1,{first}
    B2,Rose,2027-01-06 00:00,7,O1,{second}

    """
}

test "ditto marks stop it from starting, and don't hide a box" with scenarios {
  scenarios.run(main.main, autostart: false, () => {
    program = Folder { boxes: boxes_with_notes("\"", "\"") }.start()
    expect program.wait_for_exit(3s) == 1
    expect program.stderr() == "freshness: boxes.csv line 2: a quote isn't closed\n"
  })
}

test "ditto marks that come while it runs leave it with its last good records" with scenarios {
  scenarios.run(main.main, autostart: false, () => {
    program = Folder {}.start()
    expect shows(program, on_track)
    write_file("data/boxes.csv", boxes_with_notes("\"", "\""))
    expect shows(program, "Not up to date. boxes.csv line 2: a quote isn't closed")
    expect shows(program, on_track)
  })
}

test "a note may have a quoted comma and doubled quotes" with scenarios {
  scenarios.run(main.main, autostart: false, () => {
    program = Folder { boxes: boxes_with_notes(`"tall, ""red"""`, "") }.start()
    expect shows(program, "MISSED O1 Ann 08 Jan 00:00 2 ~4.00 ~1.00 8.00")
  })
}

test "a reading is rounded to 4 decimals, and is no problem" with scenarios {
  (readings, expected) = each(
    ("2\n2027-01-06 06:00,Cold,21.111111", "AT RISK O1 Ann 08 Jan 00:00 1 8.04 5.59 8.00"),
    ("1.99995", on_track),
    ("1.99994", "MISSED O1 Ann 08 Jan 00:00 1 ~7.00 ~4.00 8.00"),
  )
  temperatures = "time,place,celsius\n2027-01-06 00:00,Cold,{readings}\n"
  scenarios.run(main.main, autostart: false, () => {
    program = Folder { temperatures }.start()
    expect shows(program, expected)
    program.type_text("3")
    expect shows(program, "No problems.")
  })
}

test "a reading that's rounded out of range is skipped and listed" with scenarios {
  temperatures = Folder {}.temperatures + "2027-01-06 06:00,Cold,1000.00005\n"
  scenarios.run(main.main, autostart: false, () => {
    program = Folder { temperatures }.start()
    expect shows(program, on_track)
    expect shows(program, "1 Orders 2 Boxes 3 Problems (1)")
  })
}

test "a scan in the hour that the clocks repeat counts at the earlier time" with scenarios {
  listed = "scans.csv line 4: the clocks repeat its time, so it was taken as the earlier"
  (time, count, problem) =
    each(("2027-10-31 02:30", " (1)", listed), ("2027-10-31T02:30+02:00", "", "No problems."))
  usual = Folder {}
  folder = Folder {
    orders: usual.orders.replace("01-08", "11-02"),
    boxes: usual.boxes.replace("01-06", "10-31"),
    scans: usual.scans.replace("01-06", "10-31") + "{time},T1,Dock\n",
    temperatures: usual.temperatures.replace("01-06", "10-31"),
  }

  scenarios.run(main.main, autostart: false, settings: ["TZ=CET-1CEST,M3.5.0,M10.5.0/3"], () => {
    program = folder.start(at: "2027-11-01T00:00")
    expect shows(program, "AT RISK O1 Ann 02 Nov 00:00 1 8.07 6.07 8.00")
    expect shows(program, "1 Orders 2 Boxes 3 Problems{count} 1 AT RISK")
    program.type_text("3")
    expect shows(program, problem)
  })
}

test "an order is overdue from the second after it's due, unless it has missed" with scenarios {
  (at, options, count, expected) = each(
    ("08T00:00:00", "", "", "on track O1 Ann 08 Jan 00:00 1 9.00 9.00 8.00"),
    ("08T00:00:01", "", " 1 OVERDUE", "OVERDUE O1 Ann 08 Jan 00:00 1 8.99 8.99 8.00"),
    ("08T00:00:01", "--margin 2", " 1 OVERDUE", "OVERDUE O1 Ann 08 Jan 00:00 1 8.99 8.99 8.00"),
    ("09T06:00", "", " 1 MISSED", "MISSED O1 Ann 08 Jan 00:00 1 ~7.75 ~7.75 8.00"),
  )
  scenarios.run(main.main, autostart: false, () => {
    program = Folder {}.start(at: "2027-01-{at}", options: options)
    expect shows(program, expected)
    expect shows(program, "1 Orders 2 Boxes 3 Problems{count}")
  })
}

test "an order with no boxes can be overdue" with scenarios {
  scenarios.run(main.main, autostart: false, () => {
    program = Folder { boxes: "box,flower,packed,vase_days,order\n" }.start("2027-01-08T00:00:01")
    expect shows(program, "OVERDUE O1 Ann 08 Jan 00:00 0 - - 8.00")
  })
}

test "an order that arrives late is overdue until it does" with scenarios {
  (at, expected) = each(
    ("03:00", "OVERDUE O1 Ann 08 Jan 00:00 1 8.93 8.93 8.00"),
    ("12:00", "delivered O1 Ann 08 Jan 00:00 1 8.87 8.87 8.00"),
  )
  orders = Folder {}.orders.replace(",8,", ",8,2027-01-08 06:00")
  scenarios.run(main.main, autostart: false, () => {
    expect shows(Folder { orders }.start(at: "2027-01-08T{at}"), expected)
  })
}

test "a scanned box that's packed more than a day from now is listed" with scenarios {
  listed = "boxes.csv: B1 has been scanned, but isn't packed until"

  // It's the only box, so a year's slip also makes each scan too early.
  early = [2, 3].map(line => "scans.csv line {line}: {too_early}")
  (packed, is_scanned, problems) = each<(Str, Bool, List<Text>)>(
    ("2028-01-06 00:00", true, early + ["{listed} 2028-01-06 00:00:00"]),
    ("2028-01-06 00:00", false, [early[0]]),
    ("2027-01-08 00:00:00", true, []),
    ("2027-01-08 00:00:01", true, ["{listed} 2027-01-08 00:00:01"]),
  )
  usual = Folder {}
  boxes = usual.boxes.replace("2027-01-06 00:00", packed)
  scans = if is_scanned { usual.scans } else { "time,item,into\n2027-01-06 00:00,T1,Cold\n" }
  scenarios.run(main.main, autostart: false, () => {
    program = Folder { boxes, scans }.start()
    expect shows(program, "not packed O1 Ann 08 Jan 00:00 1 10.00 10.00 8.00")
    count = if problems.is_empty() { "" } else { " ({problems.size})" }
    expect shows(program, "1 Orders 2 Boxes 3 Problems{count}")
    program.type_text("3")
    expect problems.all(problem => shows(program, problem))
    expect shows(program, "No problems.") == problems.is_empty()
  })
}

test "a scan with last year's date is listed until it's corrected" with scenarios {
  time = each("2026-01-06 06:00", "1970-01-01 06:00")
  usual = Folder {}.scans
  scenarios.run(main.main, autostart: false, () => {
    program = Folder { scans: usual + "{time},T1,Dock\n" }.start()
    expect shows(program, on_track) and shows(program, "1 Orders 2 Boxes 3 Problems (1)")
    program.type_text("3")
    expect shows(program, "scans.csv line 4: {too_early}")

    write_file("data/scans.csv", usual + "2027-01-06 06:00,T1,Dock\n")
    expect shows(program, "No problems.")
    program.type_text("1")
    expect shows(program, at_risk.replace("O1", "O1*"))
  })
}

test "a scan is listed from the second that it's over 180 days early, and counts" with scenarios {
  (time, problem) = each<(Str, Text)>(
    ("2026-07-10 00:00:00", "No problems."),
    ("2026-07-09 23:59:59", "scans.csv line 3: {too_early}"),
  )
  (later, order, box) = each(
    ("2027-01-06 00:00,T1,Cold\n", on_track, "Cold › T1 2 9.50 9.00"),
    ("", "AT RISK O1 Ann 08 Jan 00:00 1 8.00 6.00 8.00", "Dock › T1 20 8.00 6.00"),
  )
  scans = "time,item,into\n2027-01-06 00:00,B1,T1\n{time},T1,Dock\n{later}"
  scenarios.run(main.main, autostart: false, () => {
    program = Folder { scans }.start()
    expect shows(program, order)
    program.type_text("2")
    expect shows(program, "B1 Rose O1 {box}")
    program.type_text("3")
    expect shows(program, problem)
  })
}

test "Latin-1 makes no difference in a column that's ignored, or in its heading" with scenarios {
  scans = """
    time,item,into,opérateur
    2027-01-06 00:00,B1,T1,Ann
    2027-01-06 00:00,T1,Cold,Ann
    2027-01-06 06:00,T1,Dock,José

    """
  boxes = each(
    Folder {}.boxes,
    "box,flower,packed,vase_days,order,opérateur\nB1,Rose,2027-01-06 00:00,10,O1,José\n",
  )
  scenarios.run(main.main, autostart: false, () => {
    program = Folder { scans, boxes, is_latin_1: true }.start()
    expect shows(program, at_risk)
    program.type_text("3")
    expect shows(program, "No problems.")
  })
}

test "a scan with Latin-1 in a column that's used is skipped and listed" with scenarios {
  scans = Folder {}.scans + "2027-01-06 06:00,T1,Döck\n"
  scenarios.run(main.main, autostart: false, () => {
    program = Folder { scans, is_latin_1: true }.start()
    expect shows(program, on_track)
    program.type_text("3")
    expect shows(program, "scans.csv line 4: the data isn't valid UTF-8")
  })
}

test "a customer in Latin-1 stops it from starting" with scenarios {
  scenarios.run(main.main, autostart: false, () => {
    program = Folder { orders: Folder {}.orders.replace("Ann", "José"), is_latin_1: true }.start()
    expect program.wait_for_exit(3s) == 1
    expect program.stderr() == "freshness: orders.csv line 2: the data isn't valid UTF-8\n"
  })
}
