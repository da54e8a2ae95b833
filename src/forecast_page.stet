// One box's forecast: its summary, and a line for each leg ahead.
import extra/term_ui as ui
import ./app { App }
import ./balance { Line }
import ./box_page { basis_style, summary }
import ./fitted { Column }
import ./outlook { Planned, Stretch }
import ./snapshot { BoxLine }
import ./words { days, degrees, estimate_mark }

const columns = [
  Column { title: "From", content: :words, min_width: 12 },
  Column { title: "For", content: :figure },
  Column { title: "Planned", content: :main_name },
  Column { title: "°C", content: :figure },
  Column { title: "Lost", content: :figure },
  Column { title: "", content: :words },
  Column { title: "Left", content: :figure },
]

pub fn show(app: App, line: BoxLine, lines: [Line<Stretch>], edit selected: Size) {
  summary(app, line)
  if lines.is_empty() { return ui.label("There's no time ahead to forecast.") }

  selected = fitted.list(
    "forecast",
    columns,
    lines.size,
    selected,
    cell: (row, column) => cell(app, lines[row], column),
    style: (row, _) => basis_style(lines[row].span.is_estimated),
  )
}

fn cell(app: App, line: Line<Stretch>, column: Size) -> Text {
  stretch = line.span
  match column {
    0 => app.when(stretch.from)
    1 => words.duration(stretch.to - stretch.from)
    2 => if stretch.planned is some(planned) {
      planned.leg.place else "anywhere"
    } else {
      "no route"
    }
    3 => if stretch.planned is some(planned) { temperature(planned) } else { "-" }
    4 => "{estimate_mark(stretch.is_estimated)}{line.lost}"
    5 => remark(stretch)
    else => days(line.left)
  }
}

fn temperature(planned: Planned) -> Text {
  celsius = planned.leg.celsius else return "?"
  "{degrees(celsius)}{if planned.pace.basis is :outside_table { "!" } else { "" }}"
}

// With no route, only a box that isn't packed has no present rate to be charged at.
fn remark(stretch: Stretch) -> Str {
  if stretch.is_at_present_rate { return "present rate" }
  if stretch.planned is none { "not packed" } else { "" }
}
