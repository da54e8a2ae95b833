// What the tests in this folder share. They run the real main on a simulated machine, and read its
// terminal.
import extra/tui
import server/scenarios { HostProcess, becomes_true, start_command, write_file }

// Each text is a file. The box has spent a day on a trolley in the cold room.
pub data Folder {
  places: Str = "place,kind\nCold,room\nDock,room\nT1,trolley\n",
  aging: Str = "flower,celsius,rate\nRose,2,0.5\nRose,20,2\nRose,30,6\n",
  routes: Str? = none,
  orders: Str = "order,customer,due,promised_days,delivered\nO1,Ann,2027-01-08 00:00,8,\n",
  boxes: Str = "box,flower,packed,vase_days,order\nB1,Rose,2027-01-06 00:00,10,O1\n",
  scans: Str = "time,item,into\n2027-01-06 00:00,B1,T1\n2027-01-06 00:00,T1,Cold\n",
  temperatures: Str = "time,place,celsius\n2027-01-06 00:00,Cold,2\n2027-01-06 00:00,Dock,20\n",
  is_latin_1: Bool = false,
}

fn Folder.write(self, name: Str, text: Str) {
  bytes = if @is_latin_1 { text.char_list().map(char => u8(Int(char))) } else { copy text.bytes }
  write_file("data/{name}.csv", bytes)
}

pub fn Folder.start(self, at: Str = "2027-01-07T00:00", options: Str = "") -> HostProcess {
  @write("places", @places)
  @write("aging", @aging)
  if @routes is some(routes) { @write("routes", routes) }
  @write("orders", @orders)
  @write("boxes", @boxes)
  @write("scans", @scans)
  @write("temperatures", @temperatures)
  start_command(
    "data --cautious-rate 3 --reading-lasts 72h --at {at} {options}",
    has_terminal: true,
  )
}

// O1's row as the files stand, and once T1 has gone to the dock at 06:00.
pub const on_track = "on track O1 Ann 08 Jan 00:00 1 9.50 9.00 8.00"
pub const at_risk = "AT RISK O1 Ann 08 Jan 00:00 1 8.37 6.37 8.00"

pub const amsterdam = "TZ=CET-1CEST,M3.5.0,M10.5.0/3"

// Each line has single spaces between its words.
fn screen_lines(program: HostProcess) -> List<Text> {
  var pane = tui.Pane.new(80, 24, 0)
  _ = pane.push(program.terminal_output().bytes)
  pane.frame(0).text().lines().map(line => line.words().list().join(" "))
}

// Waits for a line that has these words.
pub fn shows(program: HostProcess, expected: Str) -> Bool {
  becomes_true(3s, () => screen_lines(program).has(expected))
}

// Opens Problems, and waits until it lists just these, in this order. They may wrap.
pub fn lists_problems(program: HostProcess, expected: [Text]) -> Bool {
  program.type_text("3")
  wanted = if expected.is_empty() { "No problems." } else { expected.join(" ") }
  becomes_true(3s, () => {
    page = screen_lines(program).split_where(line => line.starts_with("─")).get(1) else return false
    page.join(" ").trim() == wanted
  })
}
