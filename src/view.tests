// A Session runs the view with no terminal.
import ./samples { at_noon, routed_at_noon, utc }
import ./sheet { Sheet }
import ./snapshot { Snapshot }
import ./watch { Update }

type Screen { app: App, session: ui.Session }

fn Screen.of(take snapshot: Snapshot) -> Screen {
  app = App.new(Update { snapshot: Frozen.of(snapshot) }, utc)
  Screen { app, session: ui.Session.new((80, 24)) }
}

fn Screen.new(lines: [(Sheet, Str)] = []) -> Screen { Screen.of(at_noon(lines)) }

fn Screen.routed(lines: [(Sheet, Str)] = []) -> Screen { Screen.of(routed_at_noon(lines)) }

// Gives the screen its next update.
fn Screen.receive(
  edit self,
  take snapshot: Snapshot,
  take trouble: sheet.Problem? = none,
  take relocated: Frozen<Set<Text>>? = none,
) {
  number = @app.update_number + 1
  @app.receive(Update { number, snapshot: Frozen.of(snapshot), trouble, relocated })
}

fn Screen.press(edit self, keys: Str) -> tui.Frame {
  @session.send_keys(keys, uses_alt: false)
  var app = copy @app
  frame = @session.render((edit provider) => with ui.View = edit provider { show(edit app) })
  @app = app
  frame
}

// Returns the screen's lines after these keys, with single spaces between their words.
fn Screen.after(edit self, keys: Str) -> List<Text> {
  @press(keys).text().lines().map(line => line.words().list().join(" "))
}

const warm_trolley: [(Sheet, Str); 1] = [(:scans, "2027-01-01 06:00,T1,Hall")]

test "an order that's about to miss its promise is first, and is counted in the heading" {
  var screen = Screen.new(warm_trolley)
  lines = screen.after("")
  expect lines[1].ends_with("1 AT RISK")
  expect lines[4] == "AT RISK O1 Ann 03 Jan 00:00 2 8.87 2.87 8.00"
  expect lines[5] == "on track O2 Bo 02 Jan 12:00 1 8.75 8.25 7.00"
}

test "an order with estimated time is marked" {
  var screen = Screen.new([(:scans, "2027-01-01 06:00,T2,Truck")])
  expect screen.after("")[4] == "AT RISK O2 Bo 02 Jan 12:00 1 ~7.37 ~1.37 7.00"
}

// Returns each style that's used on the rows that have this text, apart from the selection's bar.
fn styles_of_rows(frame: tui.Frame, text: Str) -> List<Style> {
  var styles = List<Style>()
  for row in frame.runs() {
    if not row.map(run => copy run.text).join("").contains(text) { continue }
    for run in row {
      if not run.text.is_blank() { styles.push_unique(Style { ..run.style, reverse: false }) }
    }
  }

  styles
}

// With the sample's two, which are on track, there's an order of every status. They're listed with
// the least urgent first, and each box has 10 days less a quarter at noon.
const every_status: [(Sheet, Str); 3] = [
  (
    :orders,
    """
      O3,Cy,2027-01-02 00:00,9,2027-01-01 12:00
      O4,Di,2027-01-02 00:00,9.8,2027-01-01 12:00
      O5,Ed,2027-01-03 00:00,9,
      O6,Flo,2027-01-04 00:00,8.4,
      O9,Ida,2027-01-01 11:00,9,
      O7,Gus,2027-01-05 00:00,9,
      O8,Hal,2027-01-06 00:00,9.8,
      """,
  ),
  (
    :boxes,
    """
      C3,Rose,2027-01-01 00:00,10,O3
      C4,Rose,2027-01-01 00:00,10,O4
      C6,Rose,2027-01-01 00:00,10,O6
      C9,Rose,2027-01-01 00:00,10,O9
      C7,Rose,2027-01-01 00:00,10,O7
      C8,Rose,2027-01-01 00:00,10,O8
      """,
  ),
  (
    :scans,
    """
      2027-01-01 00:00,C3,Store
      2027-01-01 00:00,C4,Store
      2027-01-01 00:00,C6,Store
      2027-01-01 00:00,C9,Store
      2027-01-01 00:00,C7,Store
      2027-01-01 00:00,C8,Store
      """,
  ),
]

test "every status has its word and its place in the list" {
  var screen = Screen.new(every_status)
  lines = screen.after("")
  expect lines[1].ends_with("Problems 1 MISSED 1 AT RISK 1 OVERDUE 1 CLOSE")
  expect lines[4..13] == [
    "MISSED O8 Hal 06 Jan 00:00 1 9.75 7.50 9.80",
    "AT RISK O7 Gus 05 Jan 00:00 1 9.75 8.00 9.00",
    "OVERDUE O9 Ida 01 Jan 11:00 1 9.75 9.75 9.00",
    "CLOSE O6 Flo 04 Jan 00:00 1 9.75 8.50 8.40",
    "not packed O5 Ed 03 Jan 00:00 0 - - 9.00",
    "on track O2 Bo 02 Jan 12:00 1 8.75 8.25 7.00",
    "on track O1 Ann 03 Jan 00:00 2 9.75 9.00 8.00",
    "went short O4 Di 02 Jan 00:00 1 9.75 9.75 9.80",
    "delivered O3 Cy 02 Jan 00:00 1 9.75 9.75 9.00",
  ]
}

test "the top of the screen has every count whole, however large they are" {
  (count, problems) = (each(1, 10, 1000), each(0, 1, 10_000))
  has_strays = each(false, true)
  var orders = List<Text>(), boxes = List<Text>()
  for number in 0..count {
    // An unpacked box keeps its days, and one with no location loses 6 a day.
    for (name, due, packed, days) in [
      ("M", 13, 12, "7"),
      ("A", 20, 12, "9"),
      ("L", 11, 12, "9"),
      ("C", 14, 13, "8"),
    ] {
      orders.push("O{name}{number},Cy,2027-01-01 {due}:00,8,,")
      boxes.push("B{name}{number},Rose,2027-01-01 {packed}:00,{days},O{name}{number}")
    }

    if has_strays {
      orders.push("OS{number},Cy,2027-01-01 13:00,8,,R")
      boxes.push("BS{number},Rose,2027-01-01 10:00,9,OS{number}")
    }
  }

  var screen = Screen.routed([
    (:routes, "R,19,Store,2"),  // With only an hour in the hall, O1 is on track.
    (:orders, orders.join("\n")),
    (:boxes, boxes.join("\n")),
    (:scans, "x\n".repeat(problems)),
  ])
  tab = if problems == 0 { "Problems" } else { "Problems ({problems})" }
  strays = if has_strays { " {count} OFF ROUTE" } else { "" }
  counts = "{count} MISSED {count} AT RISK {count} OVERDUE{strays} {count} CLOSE"
  rows = if has_strays and count == 1000 and problems > 0 { 3 } else { 2 }
  expect screen.after("")[1..=rows].join(" ").starts_with("1 Orders 2 Boxes 3 {tab} {counts}")
}

const bold = Style { bold: true }
const bold_magenta = Style { color: :magenta, bold: true }
const bold_red = Style { color: :red, bold: true }
const bold_yellow = Style { color: :yellow, bold: true }

test "an order that needs attention is in bold and color right across its row, as is its box" {
  var screen = Screen.new(every_status)
  frame = screen.press(each("1", "2"))
  expect styles_of_rows(frame, "O8") == [bold_magenta]
  expect styles_of_rows(frame, "O7") == [bold_red]
  expect styles_of_rows(frame, "O9") == [bold_yellow]
  expect styles_of_rows(frame, "O6") == [bold_yellow]
  expect styles_of_rows(frame, "O4") == [Style { color: :magenta, dim: true }]
  expect styles_of_rows(frame, "O3") == [Style { dim: true }]
  expect styles_of_rows(frame, "1 MISSED") == [Style {}, bold_magenta, bold_red, bold_yellow]
}

test "an order that's off route ranks between overdue and close, and is colored as a warning" {
  var screen = Screen.routed([
    (:scans, "2027-01-01 10:00,B1,Truck"),
    (:temperatures, "2027-01-01 00:00,Truck,2"),
    (:orders, "O3,Cy,2027-01-01 11:00,9,,\nO4,Di,2027-01-02 00:00,9,,"),
    (:boxes, "B4,Rose,2027-01-01 13:00,9,O4"),
  ])
  lines = screen.after("")
  expect lines[1].ends_with("Problems 1 OVERDUE 1 OFF ROUTE 1 CLOSE")
  expect lines[4..7].map(line => copy line.cut_text(" O").0) == ["OVERDUE", "OFF ROUTE", "CLOSE"]
  expect styles_of_rows(screen.press(""), "O1") == [bold_yellow]
  expect styles_of_rows(screen.press("2"), "B1") == [bold_yellow]
  expect styles_of_rows(screen.press(""), "B2") == [Style {}]
  expect screen.after("/b2\r\r")[3] == "B2 Rose for O1 Ann OFF ROUTE (this box: on track)"
  expect not screen.press("").text().contains("should be")
}

test "the other rows don't compete for attention" {
  var screen = Screen.new(every_status)
  expect styles_of_rows(screen.press(""), "O1") == [Style { color: :green }, Style {}]
  expect styles_of_rows(screen.press(""), "O5") == [Style {}]
  expect styles_of_rows(screen.press("2"), "O1") == [Style {}]
}

test "the status keeps its color on an order's page and on its box's" {
  var screen = Screen.new(warm_trolley)
  expect styles_of_rows(screen.press("\r"), "Ann") == [bold_red, bold]
  expect styles_of_rows(screen.press("\r"), "Ann") == [bold, Style {}, bold_red]
}

test "a delivered order and its box say when they arrived, and have no forecast" {
  var screen = Screen.new(every_status)
  lines = screen.after("/o4\r\r")
  expect lines[3..5] == ["went short O4 Di", "Promised 9.80 days, delivered 01 Jan 12:00."]
  expect lines[7] == "C4 Rose O4 delivered - 9.75 9.75"
  expect screen.after("\r")[4..6]
    == ["Packed with 10.00 days, 9.75 left, 9.80 promised.", "Delivered 01 Jan 12:00."]
}

test "a forecast at the cautious rate is marked on every page, though the past is all measured" {
  var screen = Screen.new([(:scans, "2027-01-01 12:00,T2,Truck")])
  expect screen.after("")[4] == "AT RISK O2 Bo 02 Jan 12:00 1 8.75 ~2.75 7.00"
  expect screen.after("\r")[7] == "B3 Rose O2 Truck › T2 ? 8.75 ~2.75"
  expect screen.after("\r")[4..7] == [
    "Packed with 9.00 days, 8.75 left, ~2.75 at due, 7.00 promised.",
    "Now: Truck › T2, no reading, losing ~6 a day.",
    "Lost 0.25: Store 0.25",
  ]
}

test "a box's chart and its lines show which time is estimated" {
  var screen = Screen.new([(:scans, "2027-01-01 04:00,T1,Hall\n2027-01-01 08:00,T1,Truck")])
  frame = screen.press("\r\r")
  expect screen.after("")[7..11] == [
    "█".repeat(26),
    "█".repeat(52),
    "▂".repeat(26) + "█".repeat(52),
    "━".repeat(26) + "─".repeat(26) + "~".repeat(26),
  ]
  expect styles_of_rows(frame, "Hall › T1") == [Style {}]
  expect styles_of_rows(frame, "01 Jan 08:00") == [Style { color: :yellow }]
}

const down = "\x1b[B"
const escape = "\x1b"

test "Enter lists an order's boxes, and Escape goes back to the same row" {
  var screen = Screen.new(warm_trolley)
  lines = screen.after("{down}\r")
  expect lines[3..5] == ["on track O2 Bo", "Promised 7.00 days, due 02 Jan 12:00."]
  expect lines[7..9] == ["B3 Rose O2 Store › T2 2 8.75 8.25", ""]
  expect ui.highlighted_text(screen.press(escape)).contains("O2")
}

test "the boxes are listed weakest first, with their outermost location" {
  var screen =
    Screen.new([(:scans, "2027-01-01 06:00,T1,"), (:boxes, "B4,Rose,2027-01-01 08:00,5,")])
  expect screen.after("2")[4..8] == [
    "B4 Rose - ? ? ~4.00 -",
    "B1 Rose O1 ? › T1 ? ~8.37 ~-0.63",
    "B3 Rose O2 Store › T2 2 8.75 8.25",
    "B2 Rose O1 ? › T1 ? ~9.37 ~0.37",
  ]
}

test "a search takes every letter and digit, and finds what's on a trolley" {
  var screen = Screen.new()
  expect screen.after("2/q")[3] == "No boxes." and not screen.session.has_quit()
  lines = screen.after("\x7ft1\r")
  expect lines.has("Find: t1 2 found") and lines[4].starts_with("B1") and lines[5].starts_with("B2")
  expect screen.after(escape)[4].starts_with("B3")
}

test "a search finds an order by its customer, a box by any of its columns, and a problem" {
  var screen = Screen.new([
    (:aging, "Lily,2,1"),
    (:boxes, "B4,Lily,2027-01-01 00:00,10,"),
    (:scans, "2027-01-01 00:00,B4,Hall\n2027-01-01 06:00,B8,T1\n2027-01-01 06:00,B9,T1"),
  ])
  (page, query, expected) = each(
    ("1", "ANN", "on track O1 Ann"),
    ("2", "b2", "B2 Rose O1"),
    ("2", "lily", "B4 Lily - Hall 20"),
    ("2", "hall", "B4 Lily - Hall 20"),
    ("2", "o2", "B3 Rose O2"),
    ("3", "b9", "scans.csv line 9"),
  )
  lines = screen.after("{page}/{query}\r")
  expect lines.has("Find: {query} 1 found") and lines.any(line => line.starts_with(expected))
}

test "a search takes every sigma as one letter, and an accent however it's written" {
  (name, query, found) = each(
    ("ΚΩΣΤΑΣ ΑΝΘΗ", "ΚΩΣ", 1),
    ("ΚΩΣΤΑΣ ΑΝΘΗ", "κωσ", 1),
    ("ΚΩΣΤΑΣ ΑΝΘΗ", "κωστας", 1),
    ("ΚΩΣΤΑΣ ΑΝΘΗ", "κωστασ", 1),
    ("ΚΩΣΤΑΣ ΑΝΘΗ", "ΚΩΤ", 0),
    ("ΚΩΣΤΑΣ-1", "ΚΩΣ", 1),
    ("Ce\u{301}line", "céline", 1),
    ("Céline", "ce\u{301}line", 1),
    ("Céline", "celine", 0),
    ("Ce\u{301}line", "celine", 0),
  )
  var screen = Screen.new([
    (:orders, "O3,{name},2027-01-03 00:00,8,"),
    (:boxes, "{name},Rose,2027-01-01 00:00,10,"),
  ])
  expect screen.after("{each("1", "2")}/{query}\r").any(line => line.ends_with(" {found} found"))
}

// Each row has several ways to write one letter.
table Spelled | ways: List<Str> {
  sigma       | ["Σ", "σ", "ς"]
  omega       | ["Ω", "ω", "\u{2126}"]
  alpha       | ["Ά", "ά", "Α\u{301}", "\u{1f71}"]
  plain_e     | ["E", "e"]
  acute_e     | ["É", "é", "E\u{301}", "e\u{301}"]
  two_accents | ["ệ", "Ê\u{323}", "e\u{323}\u{302}", "e\u{302}\u{323}"]
  dotted_i    | ["İ", "I\u{307}", "i\u{307}"]
  caron_j     | ["ǰ", "J\u{30c}"]
  sharp_s     | ["ß", "ẞ"]
  hangul      | ["한", "\u{1112}\u{1161}\u{11ab}"]
  hyphen      | ["-"]
}

fn Spelled.written(self, way: u8) -> Text { @ways[way % @ways.size] }

type Place = Int where 0 <= it <= 5

test "any run of whole letters from a name finds it, however each is written" (
  letters: [(Spelled, u8, u8); 6],
  ends: (Place, Place),
) {
  name = letters.map(((letter, in_file, _)) => letter.written(in_file)).join("")
  run = letters[min(ends.0, ends.1)..max(ends.0, ends.1) + 1]
  var screen = Screen.new([
    (:orders, "O3,{name},2027-01-03 00:00,8,"),
    (:boxes, "{name},Rose,2027-01-01 00:00,10,O3"),
  ])
  as_written = run.map(((letter, in_file, _)) => letter.written(in_file)).join("")
  respelled = run.map(((letter, _, typed)) => letter.written(typed)).join("")
  for keys in ["1/{as_written}\r", "2/{as_written}\r", "1/{respelled}\r", "2/{respelled}\r"] {
    expect screen.after(keys).any(line => line.contains(" O3 "))
  }
}

test "a number key starts its page afresh" {
  var screen = Screen.new()
  expect screen.after("\r\r2{escape}")[3].starts_with("Box Flower Order")
  expect screen.after("")[4..7].map(line => copy line.cut(' ').0) == ["B3", "B1", "B2"]
}

test "an overdue order says so, and is judged by what its boxes have now" {
  var screen = Screen.new([
    (:orders, "O3,Cy,2027-01-01 11:00,9.76,"),
    (:boxes, "B4,Rose,2027-01-01 00:00,10,O3"),
    (:scans, "2027-01-01 00:00,B4,T1"),
  ])
  expect screen.after("\r")[3..5]
    == ["MISSED O3 Cy", "Promised 9.76 days, overdue since 01 Jan 11:00."]
}

test "a box that isn't packed yet says so, and keeps its order from being on track" {
  var screen = Screen.new([(:boxes, "B4,Rose,2027-01-01 13:00,8.6,O1")])
  expect screen.after("")[4] == "not packed O1 Ann 03 Jan 00:00 3 8.60 8.60 8.00"
  expect screen.after("\r")[7] == "B4 Rose O1 not packed - 8.60 8.60"
  expect screen.after("\r")[5] == "Not packed until 01 Jan 13:00."
}

test "bad lines are counted on every page, and listed on their own" {
  var screen = Screen.new([(:scans, "2027-01-01 06:00,B9,T1")])
  keys = each("", "2", "3", "\r", "\r\r")
  expect screen.after(keys)[1].contains("Problems (1)")
  expect styles_of_rows(screen.press(""), "Problems (1)").has(bold_red)
  expect screen.after("3")[3] == "scans.csv line 7: B9 isn't a known box or trolley"
}

test "a box's history shows where its days went, and marks the estimated time" {
  var screen = Screen.new([
    (:scans, "2027-01-01 03:00,T1,Hall\n2027-01-01 06:00,T1,Truck\n2027-01-01 09:00,T1,Store"),
    (:temperatures, "2027-01-01 05:00,Hall,25\n2027-01-01 10:00,Store,3.8"),
  ])
  lines = screen.after("\r\r")
  expect lines[3..7] == [
    "B1 Rose for O1 Ann AT RISK",
    "Packed with 10.00 days, ~8.51 left, ~7.23 at due, 8.00 promised.",
    "Now: Store › T1, 3.8 °C, losing 0.85 a day.",
    "Lost 1.49 (1.00 estimated): Truck ~0.75, Hall ~0.58, Store 0.16",
  ]
  expect lines[13..18] == [
    "01 Jan 00:00 3h 00m Store › T1 2 0.07 ■ 9.93",
    "01 Jan 03:00 2h 00m Hall › T1 20 0.33 ■■■■ 9.60",
    "01 Jan 05:00 1h 00m Hall › T1 25! ~0.25 ░░░ ~9.35",
    "01 Jan 06:00 3h 00m Truck › T1 no reading ~0.75 ░░░░░░░░ ~8.60",
    "01 Jan 09:00 3h 00m Store › T1 2..3.8 0.09 ■ ~8.51",
  ]
}

test "the longest bar is for the stay that cost the most, however the figures are rounded" {
  var screen = Screen.new([
    (:boxes, "B4,Rose,2027-01-01 11:56,5,"),
    (:scans, "2027-01-01 11:56,B4,Store\n2027-01-01 11:57,B4,Hall"),
  ])
  expect screen.after("2\r")[13..15]
    == ["01 Jan 11:56 1m Store 2 0.01 ■ 4.99", "01 Jan 11:57 3m Hall 20 0.00 ■■■■■■■■ 4.99"]
}

test "a sound box's page doesn't make its order look safe" {
  var screen = Screen.new([(:scans, "2027-01-01 06:00,B1,Hall")])
  expect screen.after("\r{down}\r")[3] == "B2 Rose for O1 Ann AT RISK (this box: on track)"
  expect styles_of_rows(screen.press(""), "Ann") == [bold, Style {}, bold_red]
}

test "a box that has no time to charge still opens" {
  packed = each("12:00", "12:01")
  var screen = Screen.new([(:boxes, "B4,Rose,2027-01-01 {packed},5,")])
  expect screen.after("2\r")[4] == "Packed with 5.00 days, 5.00 left."
}

test "f swaps a box's history for its forecast and back, and Escape leaves either" {
  var screen = Screen.routed([(:routes, "R,12,,\nR,6,Truck,25")])
  history = screen.after("/o1\r\r\r")
  expect history[23].contains("f forecast")
  lines = screen.after("f")
  expect lines[3..13] == [
    "B1 Rose for O1 Ann AT RISK",
    "Packed with 10.00 days, 9.75 left, ~5.37 at due, 8.00 promised.",
    "Now: Store › T1, 2 °C, losing 0.5 a day.",
    "From For Planned °C Lost Left",
    "01 Jan 12:00 12h 00m Store 2 0.25 9.50",
    "02 Jan 00:00 6h 00m Hall 20 1.00 8.50",
    "02 Jan 06:00 6h 00m anywhere ? ~1.50 ~7.00",
    "02 Jan 12:00 6h 00m Truck 25! ~1.50 ~5.50",
    "02 Jan 18:00 6h 00m Truck 2 0.13 ~5.37",
    "",
  ]
  expect lines[22].starts_with("! is off the aging table.") and lines[23].contains("f history")
  expect styles_of_rows(screen.press(""), "anywhere") == [Style { color: :yellow }]
  expect screen.after("f") == history
  expect screen.after("f{escape}")[3] == "AT RISK O1 Ann"
  expect screen.after("\r") == history
}

test "a leg is split only where its rate changes" {
  // The leeway ends at 14:00, in the middle of the first leg.
  (celsius, expected) = each<(Str, List<Text>)>(
    ("2", ["01 Jan 12:00 12h 00m Store 2 0.25 9.50"]),
    (
      "20",
      [
        "01 Jan 12:00 2h 00m Store 2 0.34 present rate 9.41",
        "01 Jan 14:00 10h 00m Store 2 0.21 9.20",
      ],
    ),
  )
  var screen = Screen.routed([
    (:scans, "2027-01-01 12:00,T1,Truck"),
    (:temperatures, "2027-01-01 12:00,Truck,{celsius}"),
  ])
  lines = screen.after("/o1\r\r\rf")
  expect lines[8..8 + expected.size] == expected
  expect lines[8 + expected.size].starts_with("02 Jan 00:00 6h 00m Hall 20 1.00 ")
}

test "a forecast has one line with no route, and says so if there's no time ahead" {
  nothing = "There's no time ahead to forecast."
  (order, box, expected) = each(
    ("18:00,1,,", "12:00,5,O3", "01 Jan 12:00 6h 00m no route - ~1.50 present rate ~3.50"),
    ("18:00,1,,", "13:00,5,O3", "01 Jan 13:00 5h 00m no route - 0.00 not packed 5.00"),
    ("18:00,1,,R", "13:00,5,O3", "01 Jan 13:00 5h 00m Truck 2 0.11 4.89"),
    ("18:00,1,,R", "18:00,5,O3", nothing),
    ("18:00,1,,R", "12:00,5,", nothing),
    ("18:00,1,2027-01-01 12:00,R", "11:00,5,O3", nothing),
    ("12:00,1,,R", "11:00,5,O3", nothing),
    ("11:30,1,,", "11:00,5,O3", nothing),
  )
  var screen =
    Screen.routed([(:orders, "O3,Cy,2027-01-01 {order}"), (:boxes, "B4,Rose,2027-01-01 {box}")])
  lines = screen.after("2/b4\r\rf")
  expect lines[(lines.find("") else 0) - 1] == expected
  expect lines.count(line => line.starts_with("01 Jan")) == if expected == nothing { 0 } else { 1 }
}

test "a forecast stays open through updates, and its last line can be reached" {
  legs = List.filled_by(30, at => "R,{at}.5,,2")
  var screen = Screen.routed([(:routes, legs.join("\n"))])
  _ = screen.press("/o1\r\r\rf")
  expect ui.highlighted_text(screen.press("\x1b[F")).contains("02 Jan 23:30")
  screen.receive(at_noon([]))
  expect screen.after("")[7] == "01 Jan 12:00 1d 12h no route - 0.75 present rate 9.00"
}

test "long names leave a forecast's figures whole on a small screen" {
  long = each("x".repeat(2000), "\tz".repeat(28), "花".repeat(40))
  var screen = Screen.routed([
    (:places, "T{long},trolley\nR{long},room"),
    (:routes, "Q{long},0,R{long},-273.15"),
    (:orders, "O{long},C{long},2027-04-01 00:00,1,,Q{long}"),
    (:boxes, "B{long},Rose,2027-01-01 00:00,1,O{long}"),
    (:scans, "2027-01-01 00:00,B{long},T{long}"),
  ])
  lines = screen.after("\r")
  expect lines.join(" ").contains("due 01 Apr 00:00, on the route Q")
  expect lines.any(line => line.ends_with(" ? ~-2.00 ~-539.00"))
  page = screen.after("\rf")
  expect page.any(line => line.starts_with("Off route: it should be in"))
  expect page.any(
    line => line.starts_with("01 Jan 12:00 89d 12h R") and line.ends_with("! ~537.00 ~-539.00")
  )
}

test "the selection stays on its order when an update reorders them" {
  var screen = Screen.new()
  expect screen.after("\r")[3] == "on track O2 Bo"
  screen.receive(at_noon(warm_trolley))
  expect screen.after(escape)[5].contains("O2")
  expect ui.highlighted_text(screen.press("")).contains("O2")
}

test "a search and the selected box both outlast an update that reorders the boxes" {
  var screen = Screen.new()
  expect ui.highlighted_text(screen.press("2/t1\r{down}")).contains("B2")
  screen.receive(at_noon([
    (:boxes, "B0,Rose,2027-01-01 00:00,1,"),
    (:scans, "2027-01-01 00:00,B0,T1"),
  ]))

  expect screen.after("").has("Find: t1 3 found")
  expect ui.highlighted_text(screen.press("")).contains("B2")
}

test "a list that's at its top stays there, where the most urgent order is" {
  var screen = Screen.new()
  screen.receive(at_noon(warm_trolley))
  expect ui.highlighted_text(screen.press("")).contains("AT RISK")
}

test "a page says so if its box and order are removed" {
  var screen =
    Screen.new([(:orders, "O3,Cy,2027-01-02 00:00,9,"), (:boxes, "B4,Rose,2027-01-01 00:00,5,O3")])
  _ = screen.press("\r\r")
  screen.receive(at_noon([]))
  expect screen.after("")[3] == "B4 is no longer in boxes.csv."
  expect screen.after("f")[3] == "B4 is no longer in boxes.csv."
  expect screen.after(escape)[3] == "O3 is no longer in orders.csv."
}

test "recalculated boxes and their orders are starred" {
  var screen = Screen.new()
  relocated = Frozen.of(Set.of<Text>(["B1", "B2"]))
  screen.receive(at_noon(warm_trolley), relocated: relocated)
  lines = screen.after("")
  expect lines[4].starts_with("AT RISK O1* ") and lines[5].starts_with("on track O2 ")
  expect lines.has("* The latest scans recalculated 2 boxes.")
  expect screen.after("2")[4..7].map(line => copy line.cut(' ').0) == ["B3", "B1*", "B2*"]
}

test "long names don't cut off a box's forecast, its star or where it is" {
  (box, flower, order) =
    ("BX-2027-01-01-NAIVASHA-000123", "Rose Red Naomi 60cm", "PO-2027-000123-AMS")
  snapshot = at_noon([
    (:aging, "{flower},2,0.5"),
    (:orders, "{order},Cy,2027-01-09 00:00,10,"),
    (:boxes, "{box},{flower},2027-01-01 00:00,14,{order}"),
    (:scans, "2027-01-01 00:00,{box},T1"),
    (:temperatures, "2027-01-01 11:00,Store,12.5"),
  ])
  var screen = Screen.new()
  screen.receive(snapshot, relocated: Frozen.of(Set.of<Text>([box])))
  row = screen.after("2")[7]
  expect row.ends_with(" Store › T1 12.5 ~13.52 ~-31.48") and row.contains("123* ")
}

test "a wider figure is whole as soon as it comes into view, by a key or by an update" {
  stock = List.filled_by(100, at => "C{at},Rose,2027-01-01 12:00,{at % 9},")
  widest = "C100,Rose,2027-01-01 11:59,1000,"
  var screen = Screen.new([(:boxes, stock.join("\n")), (:boxes, widest)])
  expect not screen.after("2").any(line => line.starts_with("C100"))
  expect screen.after("\x1b[F").any(line => line.starts_with("C100 Rose - ? ? ~999.99 -"))

  screen.receive(at_noon([(:boxes, "B4,Rose,2027-01-01 11:59,1000,")]))

  expect screen.after("")[7] == "B4 Rose - ? ? ~999.99 -"
}

test "names that would fill the screen leave room for the figures on an order's and a box's page" {
  filler = each("\tz".repeat(28), "x".repeat(2000))
  snapshot = at_noon([
    (:places, "T{filler},trolley\nR{filler},room"),
    (:orders, "O{filler},C{filler},2027-01-09 00:00,10,"),
    (:boxes, "B4,Rose,2027-01-01 00:00,1,O{filler}"),
    (:scans, "2027-01-01 00:00,B4,T{filler}\n2027-01-01 00:00,T{filler},R{filler}"),
  ])
  var screen = Screen.new()
  trouble = sheet.Problem { sheet: :boxes, message: "a cell's line\n".repeat(2) }
  screen.receive(snapshot, trouble)
  expect screen.after("\r").any(line => line.ends_with(" ? ~-2.00 ~-47.00"))
  page = screen.after("\r").join(" ")
  expect page.contains("MISSED Packed with 1.00 days, ~-2.00 left, ~-47.00 at due")
  expect page.contains("no reading, losing ~6 a day.")
}

table Letter | text: Str {
  narrow     | "x"
  wide       | "花"
  accented   | "e\u{301}"
  spaced     | " y"
  tabbed     | "\tz"
}

type Length = Int where 0 <= it <= 30
type Columns = Int where 80 <= it <= 140

test "whatever the files call things, each page has its figures and stars whole" (
  names: [(Letter, Length); 6],
  columns: Columns,
  trouble_lines: Length,
) {
  [box, flower, order, customer, trolley, room] = List.filled_by(
    6,
    at => "N{at}{names[at].0.text.repeat(names[at].1)}",
  ) else panic("there are six")
  snapshot = at_noon([
    (:places, "{trolley},trolley\n{room},room"),
    (:aging, "{flower},2,0.5"),
    (:orders, "{order},{customer},2027-01-09 00:00,10,"),
    (:boxes, "{box},{flower},2027-01-01 00:00,1,{order}"),
    (:scans, "2027-01-01 00:00,{box},{trolley}\n2027-01-01 00:00,{trolley},{room}"),
  ])
  trouble = sheet.Problem { sheet: :boxes, message: "a cell's line\n".repeat(trouble_lines) }
  relocated = Frozen.of(Set.of<Text>([box]))
  var screen = Screen.new()
  screen.session.resize((columns, 24))
  screen.receive(snapshot, trouble, relocated)
  for (keys, figures) in [
    ("1", " 09 Jan 00:00 1 ~-2.00 ~-47.00 10.00"),
    ("\r", " ? ~-2.00 ~-47.00"),
    ("2", " ? ~-2.00 ~-47.00"),
  ] {
    expect screen.after(keys).any(line => line.ends_with(figures) and line.contains("* N"))
  }

  expect screen.after("\r").join(" ").contains("no reading, losing ~6 a day.")
}

test "every page says when a file can't be read" {
  var screen = Screen.new()
  trouble = sheet.Problem { sheet: :boxes, line: 2, message: "box is empty" }
  screen.receive(at_noon([]), trouble)
  expect screen.after(each("", "2", "3", "\r\r"))[2]
    == "Not up to date. boxes.csv line 2: box is empty"
  expect styles_of_rows(screen.press(""), "Not up to date") == [bold_red]

  screen.receive(at_noon([]))
  expect not screen.press("").text().contains("Not up to date")
}

test "+ and - ask for another cautious rate, which can't go below 0" {
  var screen = Screen.new()
  expect screen.after("+++-")[22].ends_with("Cautious rate: 6 → 6.5")
  expect screen.after("=")[22].ends_with("Cautious rate: 6 → 6.75")
  _ = screen.press("-".repeat(30))
  expect screen.app.wanted_rate == 0
}

type Step = key(u8) | resize(u8, u8) | update(Bool)

test "no keys, sizes or updates leave it on a row that isn't there" (steps: List<Step>) {
  var screen = Screen.new(warm_trolley)
  for step in steps.first_items(30) {
    match step {
      :key(choice) => {
        events = screen.session.active_events()
        screen.session.send_event(events[choice % events.size])
      }
      :resize(columns, rows) => screen.session.resize((columns % 100, rows % 30))
      :update(has_more) => {
        extra = if has_more { "B4,Rose,2027-01-01 11:59:57,0,O1" } else { "" }
        screen.receive(at_noon([(:boxes, extra)]))
      }
    }

    _ = screen.press("")
    rows = screen.app.visit.rows()
    expect rows.is_empty() or screen.app.visit.selected < rows.size
  }
}
