// The tables of orders, boxes and problems.
import extra/term_ui as ui
import extra/tui { Run, Style }
import ./app { App }
import ./catalog { Order }
import ./fitted { Column, brief }
import ./freshness { Status }
import ./snapshot { BoxLine, OrderLine }
import ./words { days, degrees, status_style, status_title, whereabouts }

const order_columns = [
  Column { title: "Status", content: :words, min_width: 10 },
  Column { title: "Order", content: :name },
  Column { title: "Customer", content: :main_name },
  Column { title: "Due", content: :words, min_width: 12 },
  Column { title: "Boxes", content: :figure },
  Column { title: "Left", content: :figure },
  Column { title: "At due", content: :figure },
  Column { title: "Promise", content: :figure },
]

const box_columns = [
  Column { title: "Box", content: :name },
  Column { title: "Flower", content: :name },
  Column { title: "Order", content: :name },
  Column { title: "Where", content: :main_name },
  Column { title: "°C", content: :figure },
  Column { title: "Left", content: :figure },
  Column { title: "At due", content: :figure },
]

// Only what needs attention is in color.
fn row_style(status: Status?) -> Style {
  if status is some(known) and known is not :on_track { status_style(known) } else { Style {} }
}

fn marked(name: Str, is_relocated: Bool) -> Text {
  if is_relocated { "{name}*" } else { name }
}

pub fn orders(app: App, rows: [Size], edit selected: Size) {
  if rows.is_empty() { return ui.label("No orders.") }
  selected = fitted.list(
    "orders",
    order_columns,
    rows.size,
    selected,
    cell: (row, column) => order_cell(app, app.snapshot.orders[rows[row]], column),
    style: (row, column) => {
      status = app.snapshot.orders[rows[row]].status
      if column == 0 { status_style(status) } else { row_style(status) }
    },
  )
}

fn order_cell(app: App, line: OrderLine, column: Size) -> Text {
  match column {
    0 => status_title(line.status)
    1 => marked(line.order.name, line.boxes.any(at => app.is_relocated(app.snapshot.boxes[at])))
    2 => line.order.customer
    3 => app.when(line.order.due)
    4 => "{line.boxes.size}"
    5 => days(line.left)
    6 => days(line.forecast)
    else => "{line.order.promised}"
  }
}

pub fn order(app: App, line: OrderLine, rows: [Size], edit selected: Size) {
  title = "  {brief(line.order.name)}  {brief(line.order.customer)}"
  ui.styled_text([
    Run { text: status_title(line.status), style: status_style(line.status) },
    Run { text: title, style: Style { bold: true } },
  ])
  route = if line.order.route is some(known) { ", on the route {brief(known.name)}" } else { "" }
  ui.text("Promised {line.order.promised} days, {timing(app, line.order)}{route}.")
  ui.separator()
  boxes(app, rows, edit selected)
}

fn timing(app: App, order: Order) -> Text {
  if order.delivered is some(time) and order.is_delivered(app.snapshot.now) {
    return "delivered {app.when(time)}"
  }

  if order.is_overdue(app.snapshot.now) {
    "overdue since {app.when(order.due)}"
  } else {
    "due {app.when(order.due)}"
  }
}

pub fn boxes(app: App, rows: [Size], edit selected: Size) {
  if rows.is_empty() { return ui.label("No boxes.") }
  selected = fitted.list(
    "boxes",
    box_columns,
    rows.size,
    selected,
    cell: (row, column) => box_cell(app, app.snapshot.boxes[rows[row]], column),
    style: (row, _) => row_style(app.snapshot.boxes[rows[row]].status),
  )
}

fn box_cell(app: App, line: BoxLine, column: Size) -> Text {
  match column {
    0 => marked(line.box.name, app.is_relocated(line))
    1 => line.box.flower
    2 => line.box.order else "-"
    3 => whereabouts(line.account)
    4 if line.account.stage is not :on_its_way => "-"
    4 => if line.account.conditions.temperature is some(celsius) { degrees(celsius) } else { "?" }
    5 => days(line.account.left)
    else => if line.box.order is none { "-" } else { days(line.account.forecast) }
  }
}

pub fn problems(app: App, rows: [Size], edit selected: Size) {
  if rows.is_empty() { return ui.label("No problems.") }
  selected = ui.list("problems", rows.size, selected, takes_focus: false, row => {
    ui.text(app.snapshot.problems[rows[row]].describe())
  })
}
