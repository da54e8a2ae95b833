// Unloading a trolley, whose two boxes come off in the van.
import server/scenarios { HostProcess, write_file }
import ../main
import ./harness { Folder, shows }

const places = "place,kind\nCold,room\nDock,room\nVan,truck\nT1,trolley\n"
const usual = ["06:00,T1,Van", "09:00,T1,unloaded", "12:00,T1,Dock"]

// The boxes begin on T1 in the cold room. Each of the later scans is on the same day.
fn scanned(later: [Str]) -> Text {
  lines = ["00:00,B1,T1", "00:00,B2,T1", "00:00,T1,Cold"] + later
  "time,item,into\n{lines.map(line => "2027-01-06 {line}\n").join("")}"
}

fn folder(scans: Str) -> Folder {
  boxes = """
    box,flower,packed,vase_days,order
    B1,Rose,2027-01-06 00:00,10,O1
    B2,Rose,2027-01-06 00:00,10,O1
    """
  temperatures = """
    time,place,celsius
    2027-01-06 00:00,Cold,2
    2027-01-06 00:00,Van,2
    2027-01-06 00:00,Dock,20

    """
  Folder { places, boxes, scans, temperatures }
}

// `figures` are "Left" and "At due".
fn row(status: Str, figures: Str) -> Text { "{status} O1 Ann 08 Jan 00:00 2 {figures} 8.00" }

// Each box has its "Where", its temperature and its figures.
fn lists_boxes(program: HostProcess, first: Str, second: Str) -> Bool {
  program.type_text("2")
  shows(program, "B1 Rose O1 {first}") and shows(program, "B2 Rose O1 {second}")
}

const in_van = "Van 2 9.50 9.00"

test "unloaded boxes stay in the van, and unloading an empty trolley does nothing" with scenarios {
  scans = scanned(usual + each<List<Str>>([], ["18:00,T1,unloaded"]))
  scenarios.run(main.main, autostart: false, () => {
    program = folder(scans).start()
    expect shows(program, row("on track", "9.50 9.00"))
    program.type_text("3")
    expect shows(program, "No problems.")
    expect lists_boxes(program, in_van, in_van)
    program.type_text("\r")
    expect shows(program, "B1 Rose for O1 Ann on track")
    expect shows(program, "06 Jan 00:00 6h 00m Cold › T1 2 0.13 ■■■■ 9.87")
    expect shows(program, "06 Jan 06:00 3h 00m Van › T1 2 0.06 ■■ 9.81")
    expect shows(program, "06 Jan 09:00 15h 00m Van 2 0.31 ■■■■■■■■ 9.50")
    program.type_text("2/T1")
    expect shows(program, "No boxes.")
  })
}

test "without the unloading, they follow the trolley to the dock" with scenarios {
  scans = scanned(["06:00,T1,Van", "12:00,T1,Dock"])
  scenarios.run(main.main, autostart: false, () => {
    program = folder(scans).start()
    expect shows(program, row("AT RISK", "8.75 6.75"))
    expect lists_boxes(program, "Dock › T1 20 8.75 6.75", "Dock › T1 20 8.75 6.75")
  })
}

test "a box can be scanned back on, and unloaded again" with scenarios {
  (again, place) =
    each<(List<Str>, Str)>(([], "Dock › T1"), (["21:00,T1,unloaded", "22:00,T1,Cold"], "Dock"))
  scans = scanned(usual + ["18:00,B2,T1"] + again)
  scenarios.run(main.main, autostart: false, () => {
    program = folder(scans).start()
    expect shows(program, row("AT RISK", "9.12 7.12"))
    expect lists_boxes(program, in_van, "{place} 20 9.12 7.12")
  })
}

test "boxes that are unloaded nowhere known stay nowhere known" with scenarios {
  scans = scanned(["06:00,T1,", "09:00,T1,unloaded", "12:00,T1,Dock"])
  scenarios.run(main.main, autostart: false, () => {
    program = folder(scans).start()
    expect shows(program, row("MISSED", "~7.62 ~4.62"))
    expect lists_boxes(program, "? ? ~7.62 ~4.62", "? ? ~7.62 ~4.62")
  })
}

test "an empty trolley doesn't take its boxes off their route" with scenarios {
  (unloading, status) =
    each<(List<Str>, Str)>((["09:00,T1,unloaded"], "on track"), ([], "OFF ROUTE"))
  scans = scanned(["06:00,T1,Van"] + unloading + ["12:00,T1,Cold"])
  orders = "order,customer,due,promised_days,delivered,route\nO1,Ann,2027-01-08 00:00,8,,R\n"
  routes = "route,hours_before_due,place,celsius\nR,0,Van,2\n"
  scenarios.run(main.main, autostart: false, () => {
    program = Folder { ..folder(scans), orders, routes }.start()
    expect shows(program, row(status, "9.50 9.00"))
    for box in ["B1", "B2"] {
      program.type_text("2/{box}\r\r")
      expect shows(program, "{box} Rose for O1 Ann {status}")
      expect not shows(program, "Astray: it should be in Van.")
      expect shows(program, "Off route: it should be in Van.") == unloading.is_empty()
    }
  })
}

test "an unloading stars its boxes, and leaves their figures as they were" with scenarios {
  scans = scanned(["06:00,T1,Van"])
  scenarios.run(main.main, autostart: false, () => {
    program = folder(scans).start()
    expect lists_boxes(program, "Van › T1 2 9.50 9.00", "Van › T1 2 9.50 9.00")
    write_file("data/scans.csv", scans + "2027-01-07 00:00,T1,unloaded\n")
    expect shows(program, "B1* Rose O1 {in_van}") and shows(program, "B2* Rose O1 {in_van}")
  })
}

test "a box that's scanned into the word is nowhere known, and that's listed" with scenarios {
  scans = scanned(usual + ["18:00,B2,unloaded"])
  scenarios.run(main.main, autostart: false, () => {
    program = folder(scans).start()
    expect lists_boxes(program, in_van, "? ? ~8.87 ~5.87")
    program.type_text("3")
    expect shows(
      program,
      "scans.csv line 8: unloaded isn't a known place for B2, so its location became",
    )
  })
}

test "a place that's called unloaded stops it from starting" with scenarios {
  scans = scanned(usual)
  with_word = places + "unloaded,{each("room", "truck", "trolley")}\n"
  message = "a place can't be called unloaded, since that word unloads a trolley"
  scenarios.run(main.main, autostart: false, () => {
    program = Folder { ..folder(scans), places: with_word }.start()
    expect program.wait_for_exit(3s) == 1
    expect program.stderr() == "freshness: places.csv line 6: {message}\n"
  })
}
