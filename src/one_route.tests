// These run the real main on the files of one order that has a route.
import server/scenarios { write_file }
import ./main
import ./one_order { Folder }
import ./options { shows }

// The plan is Cold until 12:00 on the 7th, Dock until 15:00, and then Van.
const legs = "route,hours_before_due,place,celsius\nR,9,Dock,20\nR,0,Van,2\nR,12,Cold,2\n"
const orders = "order,customer,due,promised_days,delivered,route\nO1,Ann,2027-01-08 00:00,8,,R\n"
const scans = "time,item,into\n2027-01-06 00:00,B1,T1\n2027-01-06 00:00,T1,Cold\n"
const temperatures = """
  time,place,celsius
  2027-01-06 00:00,Cold,2
  2027-01-06 00:00,Dock,20
  2027-01-06 00:00,Van,2

  """

fn planned() -> Folder {
  places = "place,kind\nCold,room\nDock,room\nVan,truck\nT1,trolley\n"
  Folder { places, routes: legs, orders, scans, temperatures }
}

// `figures` are "Left" and "At due".
fn row(status: Str, figures: Str) -> Text { "{status} O1 Ann 08 Jan 00:00 1 {figures} 8.00" }

test "an order's page names its route" with scenarios {
  scenarios.run(main.main, autostart: false, () => {
    program = planned().start()
    program.type_text("\r")
    expect shows(program, "Promised 8.00 days, due 08 Jan 00:00, on the route R.")
  })
}

test "an order with no route is forecast at its present rate" with scenarios {
  unplanned = orders.replace(",R\n", ",\n")
  folder = each(
    Folder { ..planned(), orders: unplanned },
    Folder { ..planned(), orders: unplanned, routes: none },
    Folder { ..planned(), orders: Folder {}.orders, routes: none },
  )
  scenarios.run(main.main, autostart: false, () => {
    expect shows(folder.start(), row("on track", "9.50 9.00"))
  })
}

test "a mistake in the plan stops it from starting" with scenarios {
  (route, routes, message) = each<(Str, Text?, Str)>(
    ("Q", legs, "orders.csv line 2: Q isn't in routes.csv"),
    ("R", none, "orders.csv line 2: R isn't in routes.csv"),
    ("R", legs.replace("Dock", "T1"), "routes.csv line 2: T1 isn't a known room or truck"),
    ("R", legs + "R,9.00,Van,2\n", "routes.csv line 5: R has two legs that end at 9.00"),
    ("R", legs.replace("R,0,Van,2\n", ""), "routes.csv: R has no leg that ends at 0"),
    ("", "", "routes.csv: it needs the header route,hours_before_due,place,celsius"),
  )
  scenarios.run(main.main, autostart: false, () => {
    program = Folder { ..planned(), orders: orders.replace(",R\n", ",{route}\n"), routes }.start()
    expect program.wait_for_exit(3s) == 1
    expect program.stderr() == "freshness: {message}\n"
  })
}

test "a trolley that's forgotten in the cold is off route once the leeway has passed"
    with scenarios {
  (at, options, dock, status, should_be) = each(
    ("07T13:59:59", "", "Dock", "on track", "Astray: it should be in Dock."),
    ("07T14:00:00", "", "Dock", "OFF ROUTE", "Off route: it should be in Dock."),
    ("07T14:00:00", "--leeway 3h", "Dock", "on track", "Astray: it should be in Dock."),
    ("07T14:00:00", "--leeway 1000000h", "Dock", "on track", "Astray: it should be in Dock."),
    ("07T14:00:00", "", "", "on track", "Now: Cold › T1, 2 °C, losing 0.5 a day."),
    ("07T16:00:00", "", "Dock", "OFF ROUTE", "Off route: it should be in Van."),
    ("08T00:00:01", "", "Dock", "OVERDUE", "Off route: it should be in Van."),
  )
  folder = Folder { ..planned(), routes: legs.replace("Dock", dock) }
  scenarios.run(main.main, autostart: false, () => {
    program = folder.start(at: "2027-01-{at}", options: options)
    count = if status == "on track" { "" } else { " 1 {status}" }
    expect shows(program, "1 Orders 2 Boxes 3 Problems{count}")
    program.type_text("\r\r")
    expect shows(program, "B1 Rose for O1 Ann {status}")
    expect shows(program, should_be)
  })
}
