import ./samples { routed_at_noon }
import ./sheet { Sheet }

// R wants O1's boxes in the store all day.
fn course_at_noon(box: Str, lines: [(Sheet, Str)]) -> Course? {
  routed_at_noon(lines).find_box(box)?.account.course
}

fn after_moves(moves: [Str]) -> Course? {
  course_at_noon("B1", [(:scans, moves.map(move => "2027-01-01 {move}").join("\n"))])
}

test "a box is astray in another place or an unknown one, on its trolley or off it" {
  move = each("T1,Hall", "T1,", "T1,Stor", "B1,Truck", "B1,")
  expect after_moves(["12:00:01,{move}"]) == :as_planned
  expect after_moves(["12:00:00,{move}"]) == :astray("Store")
  expect after_moves(["10:00:01,{move}"]) == :astray("Store")
  expect after_moves(["10:00:00,{move}"]) == :off_route("Store")
}

test "only the right place breaks a time astray, and one second of it is enough" {
  expect after_moves(["09:00,T1,Hall", "11:00,T1,Truck", "11:30,B1,"]) == :off_route("Store")
  expect after_moves(["09:00,T1,Hall", "11:00,T1,Store", "11:00:01,T1,Hall"]) == :astray("Store")
  expect after_moves(["09:00,T1,Hall", "12:00,B1,T2"]) == :as_planned
}

test "a leg with no place breaks it too, but a leg with another place doesn't" {
  (place, expected) = each<(Str, Course)>(("", :astray("Store")), ("Truck", :off_route("Store")))
  legs = "R,37,Store,\nR,36.99,{place},"
  expect course_at_noon("B1", [(:routes, legs), (:scans, "2027-01-01 09:00,T1,Hall")]) == expected
}

test "a box isn't astray before it's packed, or once it's delivered" {
  (packed, delivered, expected) = each<(Str, Str, Course)>(
    ("10:00:00", "", :off_route("Store")),
    ("10:00:01", "", :astray("Store")),
    ("12:00:01", "", :as_planned),
    ("10:00:00", "2027-01-01 12:00:00", :as_planned),
    ("10:00:00", "2027-01-01 12:00:01", :off_route("Store")),
  )
  lines: List<(Sheet, Text)> = [
    (:orders, "O3,Cy,2027-01-03 00:00,8,{delivered},R"),
    (:boxes, "B4,Rose,2027-01-01 {packed},10,O3"),
  ]
  expect course_at_noon("B4", lines.map(line => (line.0, line.1[..]))) == expected
}
