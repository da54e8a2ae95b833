// How the files' cells are read: quotes, encodings and decimals.
import server/scenarios { write_file }
import ../main
import ./harness { Folder, at_risk, lists_problems, on_track, shows }

fn boxes_with_notes(first: Str, second: Str) -> Text {
  """
    box,flower,packed,vase_days,order,note
    B1,Rose,2027-01-06 00:00,10,O1,{first}
    B2,Rose,2027-01-06 00:00,7,O1,{second}

    """
}

test "ditto marks stop it from starting, and don't hide a box" with scenarios {
  scenarios.run(main.main, autostart: false, () => {
    program = Folder { boxes: boxes_with_notes("\"", "\"") }.start()
    expect program.wait_for_exit(3s) == 1
    expect program.stderr() == "freshness: boxes.csv line 2: a quote isn't closed\n"
  })
}

test "ditto marks that come while it runs leave it with its last good records" with scenarios {
  scenarios.run(main.main, autostart: false, () => {
    program = Folder {}.start()
    expect shows(program, on_track)
    write_file("data/boxes.csv", boxes_with_notes("\"", "\""))
    expect shows(program, "Not up to date. boxes.csv line 2: a quote isn't closed")
    expect shows(program, on_track)
  })
}

test "a note may have a quoted comma and doubled quotes" with scenarios {
  scenarios.run(main.main, autostart: false, () => {
    program = Folder { boxes: boxes_with_notes(`"tall, ""red"""`, "") }.start()
    expect shows(program, "MISSED O1 Ann 08 Jan 00:00 2 ~4.00 ~1.00 8.00")
  })
}

test "a row isn't blank if it has text in any cell, even one that's ignored" with scenarios {
  boxes = "box,flower,packed,vase_days,order,note\nB1,Rose,2027-01-06 00:00,10,O1,\n"
  scenarios.run(main.main, autostart: false, () => {
    refused = Folder { boxes: boxes + ",,,,,fragile\n" }.start()
    expect refused.wait_for_exit(3s) == 1
    expect refused.stderr() == "freshness: boxes.csv line 3: box is empty\n"

    program = Folder { boxes: boxes + ",,,,,\n" }.start()
    expect shows(program, on_track) and lists_problems(program, [])
  })
}

test "Latin-1 makes no difference in a column that's ignored, or in its heading" with scenarios {
  scans = """
    time,item,into,opérateur
    2027-01-06 00:00,B1,T1,Ann
    2027-01-06 00:00,T1,Cold,Ann
    2027-01-06 06:00,T1,Dock,José

    """
  boxes = each(
    Folder {}.boxes,
    "box,flower,packed,vase_days,order,opérateur\nB1,Rose,2027-01-06 00:00,10,O1,José\n",
  )
  scenarios.run(main.main, autostart: false, () => {
    program = Folder { scans, boxes, is_latin_1: true }.start()
    expect shows(program, at_risk)
    program.type_text("3")
    expect shows(program, "No problems.")
  })
}

test "a scan with Latin-1 in a column that's used is skipped and listed" with scenarios {
  scans = Folder {}.scans + "2027-01-06 06:00,T1,Döck\n"
  scenarios.run(main.main, autostart: false, () => {
    program = Folder { scans, is_latin_1: true }.start()
    expect shows(program, on_track)
    program.type_text("3")
    expect shows(program, "scans.csv line 4: the data isn't valid UTF-8")
  })
}

test "a customer in Latin-1 stops it from starting" with scenarios {
  scenarios.run(main.main, autostart: false, () => {
    program = Folder { orders: Folder {}.orders.replace("Ann", "José"), is_latin_1: true }.start()
    expect program.wait_for_exit(3s) == 1
    expect program.stderr() == "freshness: orders.csv line 2: the data isn't valid UTF-8\n"
  })
}

test "a reading is rounded to 4 decimals, and is no problem" with scenarios {
  (readings, expected) = each(
    ("2\n2027-01-06 06:00,Cold,21.111111", "AT RISK O1 Ann 08 Jan 00:00 1 8.04 5.59 8.00"),
    ("1.99995", on_track),
    ("1.99994", "MISSED O1 Ann 08 Jan 00:00 1 ~7.00 ~4.00 8.00"),
  )
  temperatures = "time,place,celsius\n2027-01-06 00:00,Cold,{readings}\n"
  scenarios.run(main.main, autostart: false, () => {
    program = Folder { temperatures }.start()
    expect shows(program, expected)
    program.type_text("3")
    expect shows(program, "No problems.")
  })
}

test "a reading that's rounded out of range is skipped and listed" with scenarios {
  temperatures = Folder {}.temperatures + "2027-01-06 06:00,Cold,1000.00005\n"
  scenarios.run(main.main, autostart: false, () => {
    program = Folder { temperatures }.start()
    expect shows(program, on_track)
    expect shows(program, "1 Orders 2 Boxes 3 Problems (1)")
  })
}
