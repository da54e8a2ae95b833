import ./samples { at, policy, records_with, utc }
import ./sheet { Sheet }
import ./units { days_of }

fn at_noon(lines: [(Sheet, Str)]) -> Snapshot {
  Snapshot.new(Frozen.of(records_with(lines)), policy, 0.5, at("12:00"))
}

fn Snapshot.days_left(self) -> List<Text> {
  @boxes.map(line => "{line.box.name} {days_of(line.account.left)}")
}

fn Snapshot.statuses(self) -> List<(Text, Status)> {
  @orders.map(line => (copy line.order.name, line.status))
}

test "the weakest boxes and the orders that are due soonest come first" {
  expect at_noon([]).days_left() == ["B3 8.75", "B1 9.75", "B2 10.75"]
  expect at_noon([]).statuses() == [("O2", :on_track), ("O1", :on_track)]
}

test "a late scan recharges the boxes that were on the trolley, and puts their order first" {
  snapshot = at_noon([(:scans, "2027-01-01 09:00,B2,T2"), (:scans, "2027-01-01 06:00,T1,Hall")])
  expect snapshot.days_left() == ["B3 8.75", "B1 8.87", "B2 10.31"]
  expect snapshot.statuses() == [("O1", :at_risk), ("O2", :on_track)]
}

test "two flowers on one trolley each age by their own table" {
  snapshot = at_noon([
    (:aging, "Lily,2,1.5"),
    (:boxes, "B4,Lily,2027-01-01 00:00,10,"),
    (:scans, "2027-01-01 00:00,B4,T1"),
  ])
  expect snapshot.days_left() == ["B3 8.75", "B4 9.25", "B1 9.75", "B2 10.75"]
}

test "an order's figures are estimated even if only a stronger box's are" {
  snapshot = at_noon([(:scans, "2027-01-01 11:00,B2,")])
  expect snapshot.orders[0].left == Figure { life: units.life_of(9.75), is_estimated: true }
}

test "a line from the future doesn't count, and is a problem unless a clock is just a little fast" {
  snapshot = at_noon([
    (:scans, "2072-01-01 06:00,T1,Hall\n2027-01-01 12:05,T2,Hall\n2027-01-01 12:06,B3,Hall"),
    (:temperatures, "9999-12-31 23:59:59,Store,20"),
  ])
  expect snapshot.days_left() == at_noon([]).days_left()
  expect snapshot.problems.map(problem => problem.describe()) == [
    "scans.csv: B3 has a line that's dated in the future, and doesn't count yet",
    "scans.csv: T1 has a line that's dated in the future, and doesn't count yet",
    "temperatures.csv: Store has a line that's dated in the future, and doesn't count yet",
  ]
}

// The rest compares the program with a model that acts out a small world minute by minute.

type Minute = Int where 0 <= it <= 59
type Carton = Int where 0 <= it <= 2
type Cart = Int where 0 <= it <= 1
type Site = store | hall | truck
type Degrees = Int where -1 <= it <= 21

type Happening =
  | loaded(Carton, Cart)
  | put_down(Carton, Site?)
  | pushed(Cart, Site?)
  | measured(Site, Degrees)

const packed_at = [0, 0, 10]
const cautious = 3000
const reading_lasts = 15
const due = 70

fn clock(minute: Int) -> Text { "2027-01-01 0{minute / 60}:{(minute % 60).zero_pad(2)}" }

fn files_for(log: [(Minute, Happening)], delivered: Int?) -> records.Files {
  var scans = "time,item,into\n", readings = "time,place,celsius\n"
  for (minute, happening) in log {
    match happening {
      :loaded(box, cart) => scans.add("{clock(minute)},B{box},T{cart + 1}\n")
      :put_down(box, site) => scans.add("{clock(minute)},B{box},{site?.name else ""}\n")
      :pushed(cart, site) => scans.add("{clock(minute)},T{cart + 1},{site?.name else ""}\n")
      :measured(site, degrees) => readings.add("{clock(minute)},{site.name},{degrees}\n")
    }
  }

  var boxes = "box,flower,packed,vase_days,order\n"
  for box, minute in packed_at { boxes.add("B{box},Rose,{clock(minute)},1,O1\n") }
  delivery = if delivered is some(minute) { clock(minute) } else { "" }

  var files = Map<Sheet, List<u8>>()
  files[:places] =
    concat(["place,kind\nstore,room\nhall,room\ntruck,truck\nT1,trolley\nT2,trolley"])
  files[:aging] = concat(["flower,celsius,rate\nRose,0,0\nRose,20,4\n"])
  files[:orders] =
    concat(["order,customer,due,promised_days,delivered\nO1,,{clock(due)},0.88,{delivery}"])
  files[:boxes] = boxes.into_bytes()
  files[:scans] = scans.into_bytes()
  files[:temperatures] = readings.into_bytes()
  files
}

type ModelBox {
  cart: Cart? = none,
  site: Site? = none,
  left: Int = 86_400_000,
  rate: Int = 0,
  is_estimated: Bool = false,
}

// Pushing a cart carries along each box that's on it.
fn act_out(log: [(Minute, Happening)], end: Int) -> [ModelBox; 3] {
  var boxes = [ModelBox {}; 3], carts: [Site?; 2] = [none, none], seen = Map<Site, (Int, Int)>()
  for now in 0..=end {
    for (minute, happening) in log {
      if minute != now { continue }
      match happening {
        :loaded(box, cart) => (boxes[box].cart, boxes[box].site) = (cart, carts[cart])
        :put_down(box, site) => (boxes[box].cart, boxes[box].site) = (none, site)
        :pushed(cart, site) => {
          carts[cart] = site
          for edit box in boxes {
            if box.cart == cart { box.site = site }
          }
        }
        :measured(site, degrees) => seen[site] = max(seen.get(site) else (-1, 0), (now, degrees))
      }
    }

    for number, edit box in boxes {
      var is_guess = true
      box.rate = cautious
      if box.site is some(site)
          and seen.get(site) is some((minute, degrees))
          and now - minute < reading_lasts {
        is_guess = degrees < 0 or degrees > 20
        box.rate = if degrees < 0 { cautious } else { min(degrees, 20) * 200 }
      }

      if packed_at[number] <= now < end {
        box.left -= box.rate * 60
        box.is_estimated = box.is_estimated or is_guess
      }
    }
  }

  boxes
}

test "the ledger agrees with the model, in whatever order lines arrive" (
  log: List<(Minute, Happening)>,
  now: Minute,
  delivery: Minute?,
) {
  end_of_run = now + 10
  delivered = delivery.map(minute => minute + 10)
  is_delivered = delivered is some(minute) and minute <= end_of_run
  end = min(end_of_run, delivered else end_of_run)
  model = act_out(log, end)

  read = Frozen.of(Records.read(files_for(log, delivered), utc))
  rules = Policy { cautious_rate: 3, reading_lasts_seconds: reading_lasts * 60 }
  snapshot = Snapshot.new(read, rules, 0.01, at("00:00") + end_of_run * 60)

  forecasts =
    model.map(box => box.left - if is_delivered { 0 } else { box.rate * 60 * (due - end) })
  for number, box in model {
    line =
      snapshot.boxes.first_where(line => line.box.name == "B{number}") else panic("it's listed")
    expect line.account.left == box.left and line.account.is_estimated == box.is_estimated
    expect line.account.forecast == forecasts[number]
    expect (line.account.conditions.location.site else "") == (box.site?.name else "")
  }

  promise = 864_000 * 88
  expected: Status = match (is_delivered, model.any(box => box.left < promise)) {
    (true, true) => :delivered_short
    (true, false) => :delivered
    (false, true) => :missed
    _ if forecasts.any(life => life < promise) => :at_risk
    _ if forecasts.any(life => life < promise + 864_000) => :close
    _ => :on_track
  }

  expect snapshot.statuses() == [("O1", expected)]
  expect snapshot.orders[0].forecast?.life == forecasts.min()
  expect snapshot.orders[0].left?.life == model.map(box => box.left).min()
}
