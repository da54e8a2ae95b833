// The order in which problems are listed.
import server/scenarios
import ../main
import ./harness { Folder, lists_problems, on_track, shows }

test "each kind of problem has its place in the list" with scenarios {
  usual = Folder {}
  scans = """
    2027-01-08 00:00,T1,Dock
    2027-01-08 00:00,B1,Dock
    2027-01-06 00:00,B2,Cold
    2027-01-06 00:00,B2,Dock
    2027-01-06 06:00,T1,unloaded
    2027-01-06 06:00,B1,T1
    2027-01-06 06:00,B9,T1

    """
  folder = Folder {
    routes: "route,hours_before_due,place,celsius\nR,0,Cold,2\n",
    boxes: usual.boxes + "B2,Rose,2027-01-09 00:00,10,\n",
    scans: usual.scans + scans,
    temperatures: usual.temperatures + "2027-01-08 00:00,Cold,2\n2027-01-06 06:00,Cold,warm\n",
  }

  scenarios.run(main.main, autostart: false, () => {
    program = folder.start()
    expect shows(program, on_track)
    expect lists_problems(program, [
      "orders.csv: its header has no column called route, so routes.csv isn't used",
      "scans.csv line 10: B9 isn't a known box or trolley",
      "scans.csv: B2 went to two places at 2027-01-06 00:00:00, so the later line counts",
      "scans.csv: T1 was unloaded as B1 went on at 2027-01-06 06:00:00, so B1 counts as on it",
      `temperatures.csv line 5: celsius is "warm", which isn't a number from -273.15 to 1000`,
      "boxes.csv: B2 has been scanned, but isn't packed until 2027-01-09 00:00:00",
      "scans.csv: B1 has a line that's dated in the future, and doesn't count yet",
      "scans.csv: T1 has a line that's dated in the future, and doesn't count yet",
      "temperatures.csv: Cold has a line that's dated in the future, and doesn't count yet",
    ])
  })
}

test "scans are listed by line, whether they were skipped or still count" with scenarios {
  lines = ["T1,Dok", "B9,T1", "B1,Dok", "T1"].map(cells => "2027-01-06 06:00,{cells}\n")
  scans = Folder {}.scans + lines.join("")
  scenarios.run(main.main, autostart: false, () => {
    expect lists_problems(Folder { scans }.start(), [
      "scans.csv line 4: Dok isn't a known place for T1, so its location became unknown",
      "scans.csv line 5: B9 isn't a known box or trolley",
      "scans.csv line 6: Dok isn't a known place for B1, so its location became unknown",
      "scans.csv line 7: it has 2 cells, but the header has 3",
    ])
  })
}
