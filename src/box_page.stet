// One box's history: a summary, a chart of how fast it aged, and a line for each stay.
import extra/term_ui as ui
import extra/tui { Frame, Run, Style }
import ./app { App }
import ./balance { Line }
import ./fitted { Column, brief }
import ./history { History, Share, slots }
import ./ledger { Entry }
import ./snapshot { BoxLine }
import ./units { Life, Thousandths }
import ./words { days, degrees, estimate_mark, muted, plain, status_style, status_title }

const bar_width = 8
const chart_rows = 3
const eighths = [" ", "▁", "▂", "▃", "▄", "▅", "▆", "▇", "█"]

// With fewer rows than this to share, the chart would crowd out the table.
const rows_for_chart = 11

const columns = [
  Column { title: "From", content: :words, min_width: 12 },
  Column { title: "For", content: :figure },
  Column { title: "Where", content: :main_name },
  Column { title: "°C", content: :figure },
  Column { title: "Lost", content: :figure },
  Column { title: "", content: :words, min_width: bar_width },
  Column { title: "Left", content: :figure },
]

pub fn basis_style(is_estimated: Bool) -> Style {
  Style { color: if is_estimated { :yellow } else { :usual } }
}

pub fn show(app: App, line: BoxLine, history: History, edit selected: Size) {
  summary(app, line)
  if history.lines.is_empty() { return }

  ui.column(height: :at_most(2), () => ui.text(where_days_went(history)))
  ui.with_size((_, rows) => {
    if rows >= rows_for_chart { chart(app, line, history.lines.get(selected)) }
    selected = stays(app, history.lines, selected)
  })
}

fn stays(app: App, lines: [Line<Entry>], selected: Size) -> Size {
  largest = lines.map(line => line.span.lost).max() else panic("there's a line")
  fitted.list(
    "history",
    columns,
    lines.size,
    selected,
    cell: (row, column) => cell(app, lines[row], column, largest),
    style: (row, _) => basis_style(lines[row].span.basis.is_estimated),
  )
}

pub fn summary(app: App, line: BoxLine) {
  var title: List<Run> = [
    Run { text: "{brief(line.box.name)}  {brief(line.box.flower)}", style: Style { bold: true } },
  ]
  var balance = "Packed with {line.box.vase_days} days, {days(line.account.left)} left"
  if line.box.order is some(name) {
    // The status beside an order's name is the whole order's, which a weaker box may decide.
    whole = app.snapshot.find_order(name) else panic("a box's order is listed")
    title.push(Run { text: "  for {brief(name)}  {brief(whole.order.customer)}  " })
    title.push(Run { text: status_title(whole.status), style: status_style(whole.status) })
    if line.status is some(alone) and alone != whole.status {
      title.push(Run { text: "  (this box: {status_title(alone)})" })
    }

    if line.account.stage is not :delivered {
      balance.add(", {days(line.account.forecast)} at due")
    }

    balance.add(", {whole.order.promised} promised")
  }

  ui.styled_text(title)
  ui.label("{balance}.")
  ui.text(present(app, line))
  match line.account.course {
    :as_planned => {}
    :astray(place) =>
      ui.text("Astray: it should be in {brief(place)}.", style: Style { color: :yellow })
    :off_route(place) =>
      ui.text("Off route: it should be in {brief(place)}.", style: status_style(:off_route))
  }
}

fn present(app: App, line: BoxLine) -> Text {
  now = line.account.conditions
  match line.account.stage {
    :not_packed => "Not packed until {app.when(line.box.packed)}."
    :delivered => "Delivered {app.when(line.account.until)}."
    :on_its_way => {
      temperature = if now.temperature is some(celsius) {
        "{degrees(celsius)} °C"
      } else {
        "no reading"
      }

      rate = "{estimate_mark(now.pace.basis.is_estimated)}{plain(now.pace.rate)}"
      "Now: {brief(words.location(now.location))}, {temperature}, losing {rate} a day."
    }
  }
}

fn where_days_went(history: History) -> Text {
  total = history.shares.sum(share => share.lost)
  guessed = if history.shares.any(share => share.is_estimated) {
    " ({history.estimated} estimated)"
  } else {
    ""
  }

  "Lost {total}{guessed}: {history.shares.map(share => share_text(share)).join(", ")}"
}

fn share_text(share: Share) -> Text {
  place: Str = match share.place {
    :site(name) | :trolley(name) => name
    :unknown => "unknown"
  }

  "{brief(place)} {estimate_mark(share.is_estimated)}{share.lost}"
}

fn cell(app: App, line: Line<Entry>, column: Size, largest: Life) -> Text {
  is_estimated = line.span.basis.is_estimated
  match column {
    0 => app.when(line.span.from)
    1 => words.duration(line.span.to - line.span.from)
    2 => words.location(line.span.location)
    3 => temperatures(line)
    4 => "{estimate_mark(is_estimated)}{line.lost}"
    5 if largest == 0 => ""
    5 => (if is_estimated { "░" } else { "■" }).repeat(
      (line.span.lost * bar_width).ceil_div(largest)
    )
    else => days(line.left)
  }
}

fn temperatures(line: Line<Entry>) -> Text {
  range = line.span.temperatures else return "no reading"
  (low, high) = (degrees(range.coldest), degrees(range.warmest))
  note = if line.span.basis is :outside_table { "!" } else { "" }
  if low == high { "{low}{note}" } else { "{low}..{high}{note}" }
}

// The axis has a ~ under estimated time, and the selected line's time is in color.
fn chart(app: App, line: BoxLine, selected: Line<Entry>?) {
  ui.canvas(height: :fixed(chart_rows + 2), (edit frame) => {
    all = slots(app.snapshot.value, line, frame.columns)
    peak = all.map(slot => slot.rate).max() else return
    for column, slot in all {
      is_selected = selected is some(stay) and slot.from < stay.span.to and stay.span.from < slot.to
      style = if is_selected { Style { color: :cyan } } else { basis_style(slot.is_estimated) }
      if peak > 0 {
        draw_bar(edit frame, column, (slot.rate * chart_rows * 8).ceil_div(peak), style)
      }

      frame.put(
        column,
        chart_rows,
        if slot.is_estimated { "~" } else if is_selected { "━" } else { "─" },
        style,
      )
    }

    caption = "days lost a day, up to {plain(Thousandths.units(peak))}"
    end = app.when(line.account.until)
    frame.put(0, chart_rows + 1, app.when(line.box.packed), muted)
    frame.put((frame.columns - caption.size) / 2, chart_rows + 1, caption, muted)
    frame.put(frame.columns - end.size, chart_rows + 1, end, muted)
  })
}

fn draw_bar(edit frame: Frame, column: Int, height_in_eighths: Int, style: Style) {
  for row in 0..chart_rows {
    frame.put(
      column,
      chart_rows - 1 - row,
      eighths[(height_in_eighths - row * 8).clamp(0, 8)],
      style,
    )
  }
}
