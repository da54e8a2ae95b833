// The state of the screen, and what the user can do to it.
import unicode
import zone { Zone }
import ./balance { Line }
import ./forecast_lines { forecast_lines }
import ./history { History }
import ./outlook { Stretch }
import ./sheet { Problem, Sheet }
import ./snapshot { BoxLine, OrderLine, Snapshot }
import ./units { Instant, Rate, Thousandths }
import ./watch { Update }
import ./words

pub type Page = orders | boxes | problems | order(Text) | box(Text) | forecast(Text)

pub fn Page.is_of_one_box(self) -> Bool { self is :box(_) | :forecast(_) }

// Positions among the snapshot's orders, boxes or problems.
pub type Rows = List<Size>

// What a page shows of one snapshot. Its order or box may have been removed from its file.
pub type Contents =
  | orders(Rows)
  | boxes(Rows)
  | problems(Rows)
  | order(OrderLine, Rows)
  | history(BoxLine, History)
  | forecast(BoxLine, List<Line<Stretch>>)
  | removed(Text, Sheet)

// A page, and the user's place in it.
pub data Visit { page: Page, query: Text, contents: Frozen<Contents>, selected: Size = 0 }

// `earlier` has the pages that Escape goes back to.
pub data App {
  update_number: Int,
  snapshot: Frozen<Snapshot>,
  trouble: Problem? = none,
  relocated: Frozen<Set<Text>>? = none,
  wanted_rate: Rate,
  local: Zone,
  visit: Visit,
  earlier: List<Visit> = [],
  is_searching: Bool = false,
}

pub fn App.new(first: Update, local: Zone) -> App {
  visit = Visit.new(first.snapshot.value, :orders)
  wanted_rate = first.snapshot.policy.cautious_rate
  App { update_number: first.number, snapshot: first.snapshot, wanted_rate, local, visit }
}

pub fn App.receive(edit self, update: Update) {
  if update.number == @update_number { return }
  was_at_top = @visit.selected == 0
  @visit = @visit.carried_over(@snapshot.value, update.snapshot.value)

  // A screen that nobody is using mustn't follow its first order down, away from the urgent ones.
  if was_at_top { @visit.selected = 0 }
  @earlier = @earlier.map(visit => visit.carried_over(@snapshot.value, update.snapshot.value))
  @update_number = update.number
  @snapshot = update.snapshot
  @trouble = update.trouble
  @relocated = update.relocated
}

pub fn App.is_relocated(self, line: BoxLine) -> Bool {
  @relocated is some(names) and names.value.has(line.box.name)
}

pub fn App.when(self, time: Instant) -> Text { words.when(time, @snapshot.now, @local) }

// A step that would leave a rate's range does nothing.
pub fn App.step_rate(edit self, step: Thousandths) {
  if Rate.of(@wanted_rate + step) is some(rate) { @wanted_rate = rate }
}

pub fn App.switch_to(edit self, page: Page) {
  @earlier.clear()
  @visit = Visit.new(@snapshot.value, page)
}

pub fn App.open_selected(edit self) {
  page = @visit.link(@snapshot.value, @visit.selected) else return
  opened = Visit.new(@snapshot.value, page)
  @earlier.push(replace(edit @visit, opened))
}

// Escape goes back to the same list from either side of a box's page.
pub fn App.swap_to(edit self, page: Page) { @visit = Visit.new(@snapshot.value, page) }

// Ends the search if there is one, and otherwise leaves the page.
pub fn App.go_back(edit self) {
  if @is_searching or not @visit.query.is_empty() {
    @is_searching = false
    @search("")
  } else if @earlier.pop() is some(previous) {
    @visit = previous
  }
}

pub fn App.search(edit self, query: Str) { @visit = Visit.new(@snapshot.value, @visit.page, query) }

// Returns what the page lists.
pub fn Visit.rows(self) -> [Size] {
  match @contents.value {
    :orders(rows) | :boxes(rows) | :problems(rows) | :order(_, rows) => rows
    :history(_, _) | :forecast(_, _) | :removed(_, _) => []
  }
}

// Returns the page that this row opens.
pub fn Visit.link(self, snapshot: Snapshot, row: Size) -> Page? {
  match @contents.value {
    :orders(rows) => :order(snapshot.orders[try rows.get(row)].order.name)
    :boxes(rows) | :order(_, rows) => :box(snapshot.boxes[try rows.get(row)].box.name)
    :problems(_) | :history(_, _) | :forecast(_, _) | :removed(_, _) => none
  }
}

// The selection stays on its order or box, wherever that has moved in the ranking.
fn Visit.carried_over(self, before: Snapshot, after: Snapshot) -> Visit {
  var next = Visit.new(after, @page, @query)
  next.selected = @selected
  chosen = @link(before, @selected) else return next
  for row in 0..next.rows().size {
    if next.link(after, row) == chosen { next.selected = row }
  }

  next
}

fn Visit.new(snapshot: Snapshot, page: Page, query: Str = "") -> Visit {
  Visit { page, query, contents: Frozen.of(Contents.new(snapshot, page, query)) }
}

fn Contents.new(snapshot: Snapshot, page: Page, query: Str) -> Contents {
  wanted = searchable(query.trim())
  match page {
    :orders => :orders(positions(snapshot.orders, line => order_matches(line, wanted)))
    :boxes => :boxes(positions(snapshot.boxes, line => box_matches(line, wanted)))
    :problems =>
      :problems(positions(snapshot.problems, problem => matches(problem.describe(), wanted)))
    :order(name) => {
      line = snapshot.find_order(name) else return :removed(name, :orders)
      :order(line, line.boxes.filter(at => box_matches(snapshot.boxes[at], wanted)))
    }
    :box(name) => {
      line = snapshot.find_box(name) else return :removed(name, :boxes)
      :history(line, History.new(snapshot, line))
    }
    :forecast(name) => {
      line = snapshot.find_box(name) else return :removed(name, :boxes)
      :forecast(line, forecast_lines(snapshot, line))
    }
  }
}

fn positions<T>(items: [T], is_wanted: fn(T) -> Bool) -> Rows {
  var found = List<Size>()
  for at, item in items {
    if is_wanted(item) { found.push(at) }
  }

  found
}

// Gives each letter one spelling. In lower case alone, a Σ would be ς or σ by what comes after it.
fn searchable(text: Str) -> Text { unicode.nfc(unicode.lower(text).replace("ς", "σ")) }

fn matches(text: Str, wanted: Str) -> Bool {
  wanted.is_empty() or searchable(text).contains(wanted)
}

fn order_matches(line: OrderLine, wanted: Str) -> Bool {
  matches("{line.order.name} {line.order.customer}", wanted)
}

fn box_matches(line: BoxLine, wanted: Str) -> Bool {
  matches(
    "{line.box.name} {line.box.flower} {line.box.order else ""} {words.whereabouts(line.account)}",
    wanted,
  )
}
