// The forecast and the course of an order that has a route.
import server/scenarios { write_file }
import ../main
import ./harness { Folder, shows }

// The plan is Cold until 12:00 on the 7th, Dock until 15:00, and then Van.
const legs = "route,hours_before_due,place,celsius\nR,9,Dock,20\nR,0,Van,2\nR,12,Cold,2\n"
const orders = "order,customer,due,promised_days,delivered,route\nO1,Ann,2027-01-08 00:00,8,,R\n"
const scans = "time,item,into\n2027-01-06 00:00,B1,T1\n2027-01-06 00:00,T1,Cold\n"
const temperatures = """
  time,place,celsius
  2027-01-06 00:00,Cold,2
  2027-01-06 00:00,Dock,20
  2027-01-06 00:00,Van,2

  """

fn planned() -> Folder {
  places = "place,kind\nCold,room\nDock,room\nVan,truck\nT1,trolley\n"
  Folder { places, routes: legs, orders, scans, temperatures }
}

// `figures` are "Left" and "At due".
fn row(status: Str, figures: Str) -> Text { "{status} O1 Ann 08 Jan 00:00 1 {figures} 8.00" }

test "an order's page names its route" with scenarios {
  scenarios.run(main.main, autostart: false, () => {
    program = planned().start()
    program.type_text("\r")
    expect shows(program, "Promised 8.00 days, due 08 Jan 00:00, on the route R.")
  })
}

test "an order with no route is forecast at its present rate" with scenarios {
  unplanned = orders.replace(",R\n", ",\n")
  folder = each(
    Folder { ..planned(), orders: unplanned },
    Folder { ..planned(), orders: unplanned, routes: none },
    Folder { ..planned(), orders: Folder {}.orders, routes: none },
  )
  scenarios.run(main.main, autostart: false, () => {
    expect shows(folder.start(), row("on track", "9.50 9.00"))
  })
}

test "a mistake in the plan stops it from starting" with scenarios {
  (route, routes, message) = each<(Str, Text?, Str)>(
    ("Q", legs, "orders.csv line 2: Q isn't in routes.csv"),
    ("R", none, "orders.csv line 2: R isn't in routes.csv"),
    ("R", legs.replace("Dock", "T1"), "routes.csv line 2: T1 isn't a known room or truck"),
    ("R", legs + "R,9.00,Van,2\n", "routes.csv line 5: R has two legs that end at 9.00"),
    ("R", legs.replace("R,0,Van,2\n", ""), "routes.csv: R has no leg that ends at 0"),
    ("", "", "routes.csv: it needs the header route,hours_before_due,place,celsius"),
  )
  scenarios.run(main.main, autostart: false, () => {
    program = Folder { ..planned(), orders: orders.replace(",R\n", ",{route}\n"), routes }.start()
    expect program.wait_for_exit(3s) == 1
    expect program.stderr() == "freshness: {message}\n"
  })
}

test "a forgotten trolley is off route once the leeway has passed" with scenarios {
  (at, options, dock, status, figures, should_be) = each(
    ("07T13:59:59", "", "Dock", "on track", "9.20 8.93", "Astray: it should be in Dock."),
    ("07T14:00", "", "Dock", "OFF ROUTE", "9.20 8.93", "Off route: it should be in Dock."),
    ("07T14:00", "--leeway 3h", "Dock", "on track", "9.20 8.93", "Astray: it should be in Dock."),
    (
      "07T14:00",
      "--leeway 1000000h",
      "Dock",
      "on track",
      "9.20 8.93",
      "Astray: it should be in Dock.",
    ),
    ("07T14:00", "", "", "on track", "9.20 8.93", "Now: Cold › T1, 2 °C, losing 0.5 a day."),
    ("07T16:00", "", "Dock", "OFF ROUTE", "9.16 9.00", "Off route: it should be in Van."),
    ("08T00:00:01", "", "Dock", "OVERDUE", "8.99 8.99", "Off route: it should be in Van."),
  )
  folder = Folder { ..planned(), routes: legs.replace("Dock", dock) }
  scenarios.run(main.main, autostart: false, () => {
    program = folder.start(at: "2027-01-{at}", options: options)
    count = if status == "on track" { "" } else { " 1 {status}" }
    expect shows(program, "1 Orders 2 Boxes 3 Problems{count}")
    expect shows(program, row(status, figures))
    program.type_text("\r\r")
    expect shows(program, "B1 Rose for O1 Ann {status}")
    expect shows(program, should_be)
  })
}

test "each leg costs its own rate, and the first covers all earlier time" with scenarios {
  (due, expected) =
    each(("08", row("on track", "9.50 8.81")), ("09", "CLOSE O1 Ann 09 Jan 00:00 1 9.50 8.31 8.00"))
  scenarios.run(main.main, autostart: false, () => {
    expect shows(Folder { ..planned(), orders: orders.replace("08", due) }.start(), expected)
  })
}

test "a leg that's off the table or has no temperature is an estimate" with scenarios {
  (celsius, keys, expected) = each(
    ("30", "", row("CLOSE", "9.50 8.31")),
    ("31", "", row("CLOSE", "9.50 ~8.31")),
    ("", "", row("on track", "9.50 ~8.68")),
    ("", "+", row("on track", "9.50 ~8.65")),
  )
  scenarios.run(main.main, autostart: false, () => {
    program = Folder { ..planned(), routes: legs.replace("Dock,20", "Dock,{celsius}") }.start()
    program.type_text(keys)
    expect shows(program, expected)
  })
}

test "a box that's astray is charged its present rate for one leeway" with scenarios {
  (into, at, expected) = each(
    ("Dock", "00:00", row("on track", "9.43 8.62")),
    ("Dock", "00:59", row("on track", "9.35 8.56")),
    ("", "00:00", row("on track", "~9.39 ~8.50")),
  )
  folder = Folder { ..planned(), scans: scans + "2027-01-06 23:00,T1,{into}\n" }
  scenarios.run(main.main, autostart: false, () => {
    program = folder.start(at: "2027-01-07T{at}")
    expect shows(program, expected)
    program.type_text("\r\r")
    expect shows(program, "Astray: it should be in Cold.")
  })
}

const left_on_dock = "2027-01-06 23:00,T1,Dock\n"

test "off route, it's charged that until it's due, unless a late scan clears it" with scenarios {
  scenarios.run(main.main, autostart: false, () => {
    program = Folder { ..planned(), scans: scans + left_on_dock }.start(at: "2027-01-07T01:00")
    expect shows(program, row("AT RISK", "9.35 7.43"))
    write_file("data/scans.csv", scans + left_on_dock + "2027-01-06 23:30,T1,Cold\n")
    expect shows(program, "on track O1* Ann 08 Jan 00:00 1 9.44 8.78 8.00")
  })
}

test "warmth in the right place is charged until that leg ends" with scenarios {
  (reading, at, expected) = each(
    ("2027-01-07 00:00,Cold,20\n", "00:00", row("CLOSE", "9.50 8.06")),
    ("", "13:00", row("on track", "9.16 8.81")),
    ("", "18:00", row("on track", "8.93 8.81")),
    ("2027-01-07 18:00,Van,30\n", "18:00", row("AT RISK", "8.93 7.43")),
  )
  folder = Folder {
    ..planned(),
    scans: scans + "2027-01-07 12:00,T1,Dock\n2027-01-07 15:00,T1,Van\n",
    temperatures: temperatures + reading,
  }

  scenarios.run(main.main, autostart: false, () => {
    expect shows(folder.start(at: "2027-01-07T{at}"), expected)
  })
}

test "an estimate that's only compared still marks the forecast" with scenarios {
  folder = Folder {
    ..planned(),
    routes: legs.replace("Cold,2", "Cold,30"),
    scans: scans + "2027-01-07 00:00,T1,\n",
  }

  scenarios.run(main.main, autostart: false, () => {
    expect shows(folder.start(), row("AT RISK", "9.50 ~6.06"))
  })
}

test "a box that isn't packed yet is forecast by the legs alone" with scenarios {
  (packed, expected) = each(
    ("2027-01-07 06:00,10", row("not packed", "10.00 9.43")),
    ("2027-01-07 06:00,8.5", row("AT RISK", "8.50 7.93")),
    ("2027-01-08 06:00,10", row("not packed", "10.00 10.00")),
  )
  boxes = Folder {}.boxes.replace("2027-01-06 00:00,10", packed)
  scenarios.run(main.main, autostart: false, () => {
    expect shows(Folder { ..planned(), boxes }.start(), expected)
  })
}

test "the forecasts follow routes.csv as it's added, changed and broken" with scenarios {
  scenarios.run(main.main, autostart: false, () => {
    program = Folder { ..planned(), orders: Folder {}.orders, routes: none }.start()
    expect shows(program, row("on track", "9.50 9.00"))
    write_file("data/orders.csv", orders)
    expect shows(program, "Not up to date. orders.csv line 2: R isn't in routes.csv")
    write_file("data/routes.csv", legs)
    expect shows(program, row("on track", "9.50 8.81"))
    write_file("data/routes.csv", legs.replace("Dock,20", "Dock,30"))
    expect shows(program, row("CLOSE", "9.50 8.31"))
    write_file("data/routes.csv", legs.replace("R,0,Van,2\n", ""))
    expect shows(program, "Not up to date. routes.csv: R has no leg that ends at 0")
    expect shows(program, row("CLOSE", "9.50 8.31"))
  })
}

test "a box's forecast has a line for each leg, and one for its time astray" with scenarios {
  (moves, expected) = each<(Str, List<Text>)>(
    (
      "",
      [
        "07 Jan 00:00 12h 00m Cold 2 0.25 9.25",
        "07 Jan 12:00 3h 00m Dock 20 0.25 9.00",
        "07 Jan 15:00 9h 00m Van 2 0.19 8.81",
      ],
    ),
    (
      left_on_dock,
      [
        "07 Jan 00:00 2h 00m Cold 2 0.16 present rate 9.27",
        "07 Jan 02:00 10h 00m Cold 2 0.21 9.06",
        "07 Jan 12:00 3h 00m Dock 20 0.25 8.81",
        "07 Jan 15:00 9h 00m Van 2 0.19 8.62",
      ],
    ),
  )
  scenarios.run(main.main, autostart: false, () => {
    program = Folder { ..planned(), scans: scans + moves }.start()
    program.type_text("\r\rf")
    for line in expected { expect shows(program, line) }
  })
}

test "routes that no order can name are listed" with scenarios {
  header = "route,hours_before_due,place,celsius\n"
  warm = header + "R,12,Cold,2\nR,0,Dock,30\n"
  listed = "orders.csv: its header has no column called route, so routes.csv isn't used"
  (heading, routes, expected, count, problem) = each<(Str, Text?, Text, Str, Str)>(
    ("route", warm, row("AT RISK", "9.50 6.25"), " 1 AT RISK", "No problems."),
    ("routes", warm, row("on track", "9.50 9.00"), " (1)", listed),
    ("routes", header, row("on track", "9.50 9.00"), "", "No problems."),
    ("routes", none, row("on track", "9.50 9.00"), "", "No problems."),
  )
  scenarios.run(main.main, autostart: false, () => {
    program = Folder { orders: orders.replace("route", heading), routes }.start()
    expect shows(program, expected) and shows(program, "1 Orders 2 Boxes 3 Problems{count}")
    program.type_text("3")
    expect shows(program, problem)
  })
}
