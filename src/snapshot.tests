import ./samples { at_noon }
import ./sheet { Sheet }
import ./units { days_of }

fn Snapshot.days_left(self) -> List<Text> {
  @boxes.map(line => "{line.box.name} {days_of(line.account.left.life)}")
}

fn Snapshot.statuses(self) -> List<(Text, Status)> {
  @orders.map(line => (copy line.order.name, line.status))
}

fn Snapshot.names_in(self, line: OrderLine) -> List<Text> {
  line.boxes.map(at => copy @boxes[at].box.name)
}

test "the weakest boxes and the orders that are due soonest come first" {
  expect at_noon([]).days_left() == ["B3 8.75", "B1 9.75", "B2 10.75"]
  expect at_noon([]).statuses() == [("O2", :on_track), ("O1", :on_track)]
}

test "a late scan recharges the boxes that were on the trolley, and puts their order first" {
  snapshot = at_noon([(:scans, "2027-01-01 09:00,B2,T2"), (:scans, "2027-01-01 06:00,T1,Hall")])
  expect snapshot.days_left() == ["B3 8.75", "B1 8.87", "B2 10.31"]
  expect snapshot.statuses() == [("O1", :at_risk), ("O2", :on_track)]
}

test "the order of arrival decides between two scans in one second, and that's listed" {
  (hall, store) = ("2027-01-01 06:00,T1,Hall", "2027-01-01 06:00,T1,Store")
  (cold, warm) = (at_noon([(:scans, "{hall}\n{store}")]), at_noon([(:scans, "{store}\n{hall}")]))
  expect cold.days_left() == ["B3 8.75", "B1 9.75", "B2 10.75"] and cold.problems.size == 1
  expect warm.days_left() == ["B3 8.75", "B1 8.87", "B2 9.87"] and warm.problems.size == 1
}

test "two flowers on one trolley each age by their own table" {
  snapshot = at_noon([
    (:aging, "Lily,2,1.5"),
    (:boxes, "B4,Lily,2027-01-01 00:00,10,"),
    (:scans, "2027-01-01 00:00,B4,T1"),
  ])
  expect snapshot.days_left() == ["B3 8.75", "B4 9.25", "B1 9.75", "B2 10.75"]
}

test "an order's figures are estimated even if only a stronger box's are" {
  snapshot = at_noon([(:scans, "2027-01-01 11:00,B2,")])
  expect snapshot.orders[0].left == Figure { life: units.life_of(9.75), is_estimated: true }
}

test "an order lists just its own boxes, with the lowest forecast first" {
  // B2 has a day more than B1 now, but it has just gone into the hall.
  snapshot =
    at_noon([(:scans, "2027-01-01 12:00,B2,Hall"), (:boxes, "B4,Rose,2027-01-01 00:00,5,")])
  expect snapshot.orders.map(line => snapshot.names_in(line)) == [["B2", "B1"], ["B3"]]
}

test "a delivered box is starred for a move before its delivery, and not for one after" {
  delivered: List<(Sheet, Str)> = [
    (:orders, "O3,Cy,2027-01-02 00:00,8,2027-01-01 06:00"),
    (:boxes, "B4,Rose,2027-01-01 00:00,10,O3"),
    (:scans, "2027-01-01 00:00,B4,T2"),
  ]
  earlier = at_noon(delivered)
  expect at_noon(delivered + [(:scans, "2027-01-01 05:59:59,T2,Hall")]).relocated_since(earlier)
    == Set.of<Text>(["B3", "B4"])
  expect at_noon(delivered + [(:scans, "2027-01-01 06:00,T2,Hall")]).relocated_since(earlier)
    == Set.of<Text>(["B3"])
}
