// When an order becomes overdue, and when it stops.
import server/scenarios
import ../main
import ./harness { Folder, shows }

test "an order is overdue from the second after it's due, unless it has missed" with scenarios {
  (at, options, count, expected) = each(
    ("08T00:00:00", "", "", "on track O1 Ann 08 Jan 00:00 1 9.00 9.00 8.00"),
    ("08T00:00:01", "", " 1 OVERDUE", "OVERDUE O1 Ann 08 Jan 00:00 1 8.99 8.99 8.00"),
    ("08T00:00:01", "--margin 2", " 1 OVERDUE", "OVERDUE O1 Ann 08 Jan 00:00 1 8.99 8.99 8.00"),
    ("09T06:00", "", " 1 MISSED", "MISSED O1 Ann 08 Jan 00:00 1 ~7.75 ~7.75 8.00"),
  )
  scenarios.run(main.main, autostart: false, () => {
    program = Folder {}.start(at: "2027-01-{at}", options: options)
    expect shows(program, expected)
    expect shows(program, "1 Orders 2 Boxes 3 Problems{count}")
  })
}

test "an order with no boxes can be overdue" with scenarios {
  scenarios.run(main.main, autostart: false, () => {
    program = Folder { boxes: "box,flower,packed,vase_days,order\n" }.start("2027-01-08T00:00:01")
    expect shows(program, "OVERDUE O1 Ann 08 Jan 00:00 0 - - 8.00")
  })
}

test "an order that arrives late is overdue until it does" with scenarios {
  (at, expected) = each(
    ("03:00", "OVERDUE O1 Ann 08 Jan 00:00 1 8.93 8.93 8.00"),
    ("12:00", "delivered O1 Ann 08 Jan 00:00 1 8.87 8.87 8.00"),
  )
  orders = Folder {}.orders.replace(",8,", ",8,2027-01-08 06:00")
  scenarios.run(main.main, autostart: false, () => {
    expect shows(Folder { orders }.start(at: "2027-01-08T{at}"), expected)
  })
}
