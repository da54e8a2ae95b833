// Compares the program, from the files' text on, with a model that acts out a small world minute by
// minute. The model shares none of the program's calculations, so that one slip can't change both.
import ./course { Course }
import ./figure { Figure }
import ./forecast_lines { forecast_lines }
import ./freshness { Stage, Status }
import ./ledger { Policy }
import ./records { Files, Records }
import ./samples { at, utc }
import ./sheet { Sheet }
import ./snapshot { Snapshot }
import ./units { Hundredths, days_of }

type Minute = Int where 0 <= it <= 59
type Now = Int where -10 <= it <= 59  // counted from when the last box is packed
type Carton = Int where 0 <= it <= 3
type Cart = Int where 0 <= it <= 1
type Site = store | hall | truck
type Degrees = Int where -1 <= it <= 21

// A flower's table goes from 0 to 20 °C, and its rate rises by this many thousandths a degree.
table Flower | slope: Int {
  rose       | 200
  lily       | 250
}

// `due` is a minute, and `promise` is in hundredths of a day.
table Buyer | due: Int | promise: Int {
  ann       | 70       | 88
  bo        | 40       | 93
}

type Happening =
  | loaded(Carton, Cart)
  | put_down(Carton, Site?)
  | pushed(Cart, Site?)
  | emptied(Cart)
  | measured(Site, Degrees)

// In one minute, carts are pushed, then they're emptied, and then the rest happens.
table turn(happening: Happening) -> Int {
  :pushed(_, _) => 0
  :emptied(_)   => 1
  else          => 2
}

data Packing { flower: Flower, buyer: Buyer? }

data Step { place: Site?, degrees: Degrees? }

// Each of the `earlier` legs ends a multiple of 3 minutes, or 0.05 hours, before the due time.
type Lag = Int where 1 <= it <= 25
data Plan { earlier: List<(Lag, Step)>, last: Step }

// The log is in the order of arrival. There's a delivery for each buyer, who may be on the route.
data World {
  log: List<(Minute, Happening)>,
  cartons: [Packing; 4],
  deliveries: [Minute?; 2],
  plan: Plan,
  is_routed: [Bool; 2],
}

const packed_at = [0, 0, 10, 10]
const cautious = 3000
const reading_lasts = 15
const leeway = 8

fn clock(minute: Int) -> Text { "2027-01-01 0{minute / 60}:{(minute % 60).zero_pad(2)}" }

fn World.delivery(self, buyer: Buyer) -> Int? { (try @deliveries[Int(buyer)]) + 10 }

// Returns the legs, by how many minutes before the due time they end.
fn Plan.legs(self) -> Map<Int, Step> {
  var legs = Map.of(@earlier, ((lag, step)) => (lag * 3, step))
  legs[0] = @last
  legs
}

// Returns the minute at which the present leg ends, and the leg.
fn World.leg(self, buyer: Buyer?, now: Int) -> (Int, Step)? {
  known = try buyer
  if not @is_routed[Int(known)] { return none }
  legs = @plan.legs()
  lag = legs.keys().filter(lag => known.due - lag > now).max() else 0
  (known.due - lag, legs[lag])
}

fn World.files(self) -> Files {
  var scans = "time,item,into\n", readings = "time,place,celsius\n"
  for (minute, happening) in @log {
    match happening {
      :loaded(box, cart) => scans.add("{clock(minute)},B{box},T{cart + 1}\n")
      :put_down(box, site) => scans.add("{clock(minute)},B{box},{site?.name else ""}\n")
      :pushed(cart, site) => scans.add("{clock(minute)},T{cart + 1},{site?.name else ""}\n")
      :emptied(cart) => scans.add("{clock(minute)},T{cart + 1},unloaded\n")
      :measured(site, degrees) => readings.add("{clock(minute)},{site.name},{degrees}\n")
    }
  }

  var boxes = "box,flower,packed,vase_days,order\n"
  for number, box in @cartons {
    boxes.add(
      "B{number},{box.flower.name},{clock(packed_at[number])},1,{box.buyer?.name else ""}\n"
    )
  }

  var orders = "order,customer,due,promised_days,delivered,route\n"
  for buyer in Buyer.all {
    delivery = if @delivery(buyer) is some(minute) { clock(minute) } else { "" }
    route = if @is_routed[Int(buyer)] { "R" } else { "" }
    orders.add("{buyer.name},,{clock(buyer.due)},0.{buyer.promise},{delivery},{route}\n")
  }

  var routes = "route,hours_before_due,place,celsius\n"
  for lag, step in @plan.legs() {
    celsius = if step.degrees is some(degrees) { "{degrees}" } else { "" }
    routes.add("R,{Hundredths.units(lag * 100 / 60)},{step.place?.name else ""},{celsius}\n")
  }

  var files = Map<Sheet, List<u8>>()
  files[:places] =
    concat(["place,kind\nstore,room\nhall,room\ntruck,truck\nT1,trolley\nT2,trolley"])
  files[:aging] = concat(["flower,celsius,rate\nrose,0,0\nrose,20,4\nlily,20,5\nlily,0,0\n"])
  files[:routes] = routes.into_bytes()
  files[:orders] = orders.into_bytes()
  files[:boxes] = boxes.into_bytes()
  files[:scans] = scans.into_bytes()
  files[:temperatures] = readings.into_bytes()
  files
}

fn World.snapshot(self, minute: Int) -> Snapshot {
  rules = Policy {
    cautious_rate: 3,
    reading_lasts_seconds: reading_lasts * 60,
    leeway_seconds: leeway * 60,
  }

  Snapshot.new(Frozen.of(Records.read(@files(), utc)), rules, 0.01, at("00:00") + minute * 60)
}

// A line of a forecast, which begins at the minute `from`.
data ModelLine { from: Int, leg_end: Int?, rate: Int, is_at_present_rate: Bool, left: Figure }

// `trail` has where the box was in each minute that it was charged for, and then where it is now.
type ModelBox {
  name: Text,
  buyer: Buyer?,
  stage: Stage = :not_packed,
  cart: Cart? = none,
  site: Site? = none,
  trail: List<(Cart?, Site?)> = [],
  astray_since: Int? = none,
  course: Course = :as_planned,
  ahead: List<ModelLine> = [],
  left: Figure = Figure { life: 86_400_000, is_estimated: false },
  forecast: Figure = Figure { life: 86_400_000, is_estimated: false },
}

// Pushing a cart carries along each box that's on it, and emptying it puts them down there. A
// delivered box has gone, and stays as it was.
fn World.act_out(self, end: Int) -> List<ModelBox> {
  var boxes = List.filled_by(4, at => ModelBox { name: "B{at}", buyer: @cartons[at].buyer })
  var carts: [Site?; 2] = [none, none], seen = Map<Site, (Int, Int)>()
  log = @log.sorted_by(((_, happening)) => turn(happening))
  for now in 0..=end {
    for (minute, happening) in log {
      if minute != now { continue }
      match happening {
        :loaded(box, cart) => boxes[box].move(cart, carts[cart])
        :put_down(box, site) => boxes[box].move(none, site)
        :pushed(cart, site) => {
          carts[cart] = site
          for edit box in boxes {
            if box.cart == cart { box.move(cart, site) }
          }
        }
        :emptied(cart) => for edit box in boxes {
          if box.cart == cart { box.move(none, carts[cart]) }
        }
        :measured(site, degrees) => seen[site] = max(seen.get(site) else (-1, 0), (now, degrees))
      }
    }

    for number, edit box in boxes {
      if now == end and now < packed_at[number] {
        @look_ahead(edit box, @cartons[number].flower, packed_at[number], present: none)
      }

      if now < packed_at[number] or box.stage is :delivered { continue }
      if box.buyer is some(buyer) and @delivery(buyer) == now {
        (box.stage, box.forecast, box.course) = (:delivered, box.left, :as_planned)
        continue
      }

      var reading: Int? = none
      if box.site is some(site)
          and seen.get(site) is some((minute, degrees))
          and now - minute < reading_lasts {
        reading = degrees
      }

      (rate, is_guess) = @cartons[number].flower.rate(reading)
      (box.stage, box.forecast) = (:on_its_way, box.left)
      box.trail.push((box.cart, box.site))
      box.check_place(@leg(box.buyer, now)?.1.place, now)
      if now < end {
        charge_a_minute(edit box.left, rate, is_guess)
      } else {
        @look_ahead(edit box, @cartons[number].flower, now, present: (rate, is_guess))
      }
    }
  }

  boxes
}

// Returns the rate, and whether it's a guess.
fn Flower.rate(self, reading: Int?) -> (Int, Bool) {
  degrees = reading else return (cautious, true)
  if degrees < 0 { (cautious, true) } else { (min(degrees, 20) * @slope, degrees > 20) }
}

fn World.look_ahead(self, edit box: ModelBox, flower: Flower, from: Int, present: (Int, Bool)?) {
  for minute in from..(box.buyer?.due else from) {
    var rates = List<(Int, Bool)>(), is_compared = true
    if @leg(box.buyer, minute) is some((leg_end, step)) {
      rates.push(flower.rate(step.degrees))
      is_compared = match box.course {
        :as_planned => @leg(box.buyer, from)?.0 == leg_end
        :astray(_) => minute - from < leeway
        :off_route(_) => true
      }
    }

    if present is some(rate) and is_compared { rates.push(rate) }
    highest = rates.map(rate => rate.0).max() else 0
    charge_a_minute(edit box.forecast, highest, rates.any(rate => rate.1))

    leg_end = @leg(box.buyer, minute)?.0
    if box.ahead.last() is some(last) and last.leg_end == leg_end and last.rate == highest {
      box.ahead[box.ahead.size - 1].left = box.forecast
    } else {
      is_at_present_rate = if leg_end is none { present is not none } else { highest > rates[0].0 }
      box.ahead.push(ModelLine {
        from: minute,
        leg_end,
        rate: highest,
        is_at_present_rate,
        left: box.forecast,
      })
    }
  }
}

fn ModelBox.move(edit self, cart: Cart?, site: Site?) {
  if @stage is not :delivered { (@cart, @site) = (cart, site) }
}

fn ModelBox.check_place(edit self, planned: Site?, now: Int) {
  if planned is some(place) and @site != place {
    since = @astray_since else now
    @astray_since = since
    @course = if now - since >= leeway { :off_route(place.name) } else { :astray(place.name) }
  } else {
    (@astray_since, @course) = (none, :as_planned)
  }
}

fn charge_a_minute(edit figure: Figure, rate: Int, is_guess: Bool) {
  figure.life -= rate * 60
  if is_guess { figure.is_estimated = true }
}

fn World.verdict(self, buyer: Buyer, boxes: [ModelBox], end: Int) -> Status {
  promise = 864_000 * buyer.promise
  is_delivered = @delivery(buyer) is some(minute) and minute <= end
  match (is_delivered, boxes.any(box => box.left.life < promise)) {
    (true, true) => :delivered_short
    (false, true) => :missed
    (false, _) if boxes.any(box => box.forecast.life < promise) => :at_risk
    (false, _) if buyer.due < end => :overdue
    (false, _) if boxes.any(box => box.course is :off_route(_)) => :off_route
    (false, _) if boxes.any(box => box.forecast.life < promise + 864_000) => :close
    _ if boxes.is_empty() or boxes.any(box => box.stage is :not_packed) => :not_packed
    (true, _) => :delivered
    (false, _) => :on_track
  }
}

fn worst(figures: [Figure]) -> Figure? {
  life = try figures.map(figure => figure.life).min()
  Figure { life, is_estimated: figures.any(figure => figure.is_estimated) }
}

test "the ledger agrees with the model, in whatever order lines arrive" (world: World, now: Now) {
  end = now + 10
  (model, snapshot) = (world.act_out(end), world.snapshot(end))
  expect snapshot.boxes.size == 4 and snapshot.orders.size == 2
  for box in model {
    line = snapshot.find_box(box.name) else panic("it's listed")
    expect line.account.left == box.left and line.account.forecast == box.forecast
    expect line.account.stage == box.stage and line.account.course == box.course
    expect line.status == box.buyer.map(buyer => world.verdict(buyer, [box], end))
    ahead = forecast_lines(snapshot, line)
    expect ahead.map(each => (Int(each.span.from), each.span.is_at_present_rate, each.left))
      == box.ahead.map(each => (at("00:00") + each.from * 60, each.is_at_present_rate, each.left))
    expect ahead.sum(each => each.lost) == days_of(box.left.life) - days_of(box.forecast.life)
    if box.stage is not :not_packed {
      expect (line.account.conditions.location.site else "") == (box.site?.name else "")
      expect line.account.conditions.location.trolley == box.cart.map(cart => "T{cart + 1}")
    }
  }

  for buyer in Buyer.all {
    own = model.filter(box => box.buyer == buyer)
    line = snapshot.find_order(buyer.name) else panic("it's listed")
    expect line.status == world.verdict(buyer, own, end)
    expect line.left == worst(own.map(box => box.left))
    expect line.forecast == worst(own.map(box => box.forecast))
    expect line.boxes.map(at => copy snapshot.boxes[at].box.name).sorted()
      == own.map(box => copy box.name)
    expect line.boxes.map(at => snapshot.boxes[at].account.forecast.life).is_sorted()
  }

  expect snapshot.orders.map(line => (Int(line.status), line.order.due)).is_sorted()
  expect snapshot.boxes
    .map(line => (line.account.stage is :delivered, line.account.left.life))
    .is_sorted()
}

test "late lines star the boxes whose trail they change in the model" (
  world: World,
  late: List<(Minute, Happening)>,
  now: Now,
  minutes_between: Minute?,
) {
  end = now + 10
  start = end - (minutes_between else 0)
  later = World { ..world, log: world.log + late }
  before = World { ..world, log: world.log.filter(((minute, _)) => minute <= start) }.act_out(end)
  starred = later.snapshot(end).relocated_since(world.snapshot(start))
  for number, box in later.act_out(end) {
    expect starred.has(box.name) == (box.trail != before[number].trail)
  }
}
