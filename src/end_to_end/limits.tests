// What the program doesn't notice, as README.md warns under "Limits".
import server/scenarios { HostProcess }
import ../main
import ./harness { Folder, at_risk, lists_problems, on_track, shows }

fn shows_with_no_problem(program: HostProcess, row: Str) -> Bool {
  shows(program, row) and lists_problems(program, [])
}

test "a place's second thermometer hides its first, unless they share a second" with scenarios {
  (second, row, stay) = each(
    ("01", "on track O1 Ann 08 Jan 00:00 1 9.49 8.99 8.00", "2..20 0.51 ■■■■■■■■ 9.49"),
    ("00", "AT RISK O1 Ann 08 Jan 00:00 1 8.00 6.00 8.00", "20 2.00 ■■■■■■■■ 8.00"),
  )
  hours = List.filled_by(24, hour => "2027-01-06 {hour.zero_pad(2)}:00")
  readings = hours.map(hour => "{hour}:00,Cold,20\n{hour}:{second},Cold,2\n")
  temperatures = Folder {}.temperatures + readings.join("")
  scenarios.run(main.main, autostart: false, () => {
    program = Folder { temperatures }.start()
    expect shows_with_no_problem(program, row)
    program.type_text("2\r")
    expect shows(program, "06 Jan 00:00 1d 00h Cold › T1 {stay}")
  })
}

test "frost only costs the cautious rate, unless the aging table has a row for it" with scenarios {
  (frost, row) = each(
    ("", "on track O1 Ann 08 Jan 00:00 1 ~9.18 ~8.68 8.00"),
    ("Rose,-1,1000\n", "MISSED O1 Ann 08 Jan 00:00 1 ~-115.44 ~-115.94 8.00"),
  )
  folder = Folder {
    aging: Folder {}.aging + frost,
    temperatures: Folder {}.temperatures + "2027-01-06 06:00,Cold,-18\n2027-01-06 09:00,Cold,2\n",
  }

  scenarios.run(main.main, autostart: false, () => {
    expect shows_with_no_problem(folder.start(), row)
  })
}

const delivered_at_five = Folder {}.orders.replace(",8,", ",8,2027-01-06 05:00")

test "a delivery that's entered too early hides the scans after it" with scenarios {
  scans = Folder {}.scans + "2027-01-06 06:00,T1,Dock\n"
  scenarios.run(main.main, autostart: false, () => {
    program = Folder { orders: delivered_at_five, scans }.start()
    expect shows_with_no_problem(program, "delivered O1 Ann 08 Jan 00:00 1 9.89 9.89 8.00")
  })
}

test "a delivered order whose boxes are cleared out reads as not packed" with scenarios {
  folder = Folder { orders: delivered_at_five, boxes: "box,flower,packed,vase_days,order\n" }
  scenarios.run(main.main, autostart: false, () => {
    program = folder.start()
    expect shows(program, "not packed O1 Ann 08 Jan 00:00 0 - - 8.00")
    expect lists_problems(program, ["scans.csv line 2: B1 isn't a known box or trolley"])
  })
}

test "a reading with last year's date is lost, and isn't listed" with scenarios {
  (year, row) = each((2026, on_track), (2027, at_risk))
  temperatures = Folder {}.temperatures + "{year}-01-06 06:00,Cold,20\n"
  scenarios.run(main.main, autostart: false, () => {
    expect shows_with_no_problem(Folder { temperatures }.start(), row)
  })
}

test "a boxes.csv that's cut short drops a box from its order, and isn't listed" with scenarios {
  (ending, row) = each(("O1\n", "MISSED O1 Ann 08 Jan 00:00 2 ~4.00 ~1.00 8.00"), ("", on_track))
  boxes = Folder {}.boxes + "B2,Rose,2027-01-06 00:00,7,{ending}"
  scenarios.run(main.main, autostart: false, () => {
    expect shows_with_no_problem(Folder { boxes }.start(), row)
  })
}
