// The tables of orders and of boxes.
import extra/term_ui as ui
import extra/tui { Style }
import ./app { App }
import ./snapshot { OrderLine }
import ./words { days, status_style, status_title }

const order_columns = [
  ui.TableColumn { title: "Status", width: :fixed(10) },
  ui.TableColumn { title: "Order", width: :at_most(24) },
  ui.TableColumn { title: "Customer" },
  ui.TableColumn { title: "Due", width: :fixed(12) },
  ui.TableColumn { title: "Boxes", width: :fit, align: :right },
  ui.TableColumn { title: "Left", width: :fit, align: :right },
  ui.TableColumn { title: "At due", width: :fit, align: :right },
  ui.TableColumn { title: "Promise", width: :fit, align: :right },
]

pub fn orders(edit app: App) {
  lines = app.snapshot.orders
  app.selected = ui.table_list("orders", order_columns, lines.size, app.selected, (row, column) => {
    line = lines[row]
    is_plain = line.status is :on_track and column > 0
    style = if is_plain { Style {} } else { status_style(line.status) }
    ui.label(order_cell(app, line, column), style: style, align: order_columns[column].align)
  })
}

fn order_cell(app: App, line: OrderLine, column: Size) -> Text {
  match column {
    0 => status_title(line.status)
    1 => line.order.name
    2 => line.order.customer
    3 => app.when(line.order.due)
    4 => "{line.boxes.size}"
    5 => days(line.left)
    6 => days(line.forecast)
    else => "{line.order.promised}"
  }
}
