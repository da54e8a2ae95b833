// The frame around every page, and the keys that work everywhere.
import extra/term_ui as ui
import extra/tui { Run, Style }
import ./app { App, Page }
import ./box_page
import ./forecast_page
import ./freshness { Status }
import ./lists
import ./units { Thousandths }
import ./words { muted, plain, status_style, status_title }

const rate_step: Thousandths = 0.25
const alarm = Style { color: :red, bold: true }
const urgent: List<Status> = [:missed, :at_risk, :overdue, :off_route, :close]

pub fn show(edit app: App) {
  ui.column(padding: (1, 0), () => {
    heading(edit app)
    if app.trouble is some(problem) {
      // It may quote a cell of any length.
      ui.column(
        height: :at_most(3),
        () => ui.text("Not up to date. {problem.describe()}", style: alarm),
      )
    }

    ui.separator()
    ui.column(height: :fill, () => ui.component("{app.visit.page}", () => page(edit app)))
    search_line(edit app)
    ui.separator()
    if app.relocated is some(names) {
      count = names.value.size.with_noun("box", "boxes")
      ui.label("* The latest scans recalculated {count}.", style: Style { color: :cyan })
    }

    legend(app)
    ui.key_help()
  })

  if not app.is_searching { keys(edit app) }
  can_go_back = app.is_searching or not app.visit.query.is_empty() or not app.earlier.is_empty()
  if can_go_back and ui.is_pressed(:escape, help: "back") { app.go_back() }
}

fn keys(edit app: App) {
  can_open = app.visit.link(app.snapshot.value, app.visit.selected) is not none
  if can_open and ui.is_pressed(:enter, help: "open") { app.open_selected() }
  if not app.visit.page.is_of_one_box() and ui.is_pressed(:char('/'), help: "find") {
    app.is_searching = true
  }

  if app.visit.page is :box(name) and ui.is_pressed(:char('f'), help: "forecast") {
    app.swap_to(:forecast(name))
  } else if app.visit.page is :forecast(name) and ui.is_pressed(:char('f'), help: "history") {
    app.swap_to(:box(name))
  }

  if ui.is_pressed(:char('+'), help: "raise rate") or ui.is_pressed(:char('=')) {
    app.step_rate(rate_step)
  }

  if ui.is_pressed(:char('-'), help: "lower rate") { app.step_rate(-rate_step) }
  if ui.is_pressed(:char('q'), help: "quit") { ui.quit() }
}

fn page(edit app: App) {
  var selected = app.visit.selected
  match app.visit.contents.value {
    :orders(rows) => lists.orders(app, rows, edit selected)
    :boxes(rows) => lists.boxes(app, rows, edit selected)
    :problems(rows) => lists.problems(app, rows, edit selected)
    :order(line, rows) => lists.order(app, line, rows, edit selected)
    :history(line, history) => box_page.show(app, line, history, edit selected)
    :forecast(line, ahead) => forecast_page.show(app, line, ahead, edit selected)
    :removed(name, sheet) => ui.label("{name} is no longer in {sheet.file_name()}.")
  }

  app.visit.selected = selected
}

fn search_line(edit app: App) {
  if not app.is_searching and app.visit.query.is_empty() { return }
  ui.row(gap: 1, () => {
    ui.label("Find:", style: Style { bold: true })
    var query = copy app.visit.query
    if app.is_searching {
      ui.autofocus("query")
      if ui.text_input("query", edit query) { app.is_searching = false }
      if query != app.visit.query { app.search(query) }
    } else {
      ui.label(query, width: :fill)
    }

    ui.label("{app.visit.rows().size} found", style: muted)
  })
}

fn tab(edit app: App, key: Char, title: Str, target: Page, style: Style = Style {}) {
  is_current = (app.earlier.first()?.page else app.visit.page) == target
  ui.label(" {key} {title} ", style: Style { ..style, reverse: is_current })
  if not app.is_searching and ui.is_pressed(:char(key)) { app.switch_to(target) }
}

fn heading(edit app: App) {
  ui.row(gap: 2, () => {
    ui.label("Flower Freshness Ledger", style: Style { bold: true })
    ui.spacer()
    ui.label(app.local.format("as of %a %d %b %Y %H:%M %Z", Moment.from_seconds(app.snapshot.now)))
  })

  ui.row(gap: 1, () => {
    tab(edit app, '1', "Orders", :orders)
    tab(edit app, '2', "Boxes", :boxes)
    problems = app.snapshot.problems.size
    if problems == 0 {
      tab(edit app, '3', "Problems", :problems)
    } else {
      tab(edit app, '3', "Problems ({problems})", :problems, style: alarm)
    }

    urgent_counts(app)
  })
}

// If they don't fit on one row they take two, or else a row for each pair.
fn urgent_counts(app: App) {
  counts = urgent.filter_map(status => {
    count = app.snapshot.orders.count(line => line.status == status)
    if count == 0 { return none }
    Run { text: " {count} {status_title(status)}", style: status_style(status) }
  })

  ui.with_size(height: :fit, (width, _) => {
    choices = [urgent.size, max(counts.size.ceil_div(2), 2)]
    in_a_row = choices.first_where(
      size => counts.chunks(size).all(group => group.sum(count => count.text.size + 1) <= width)
    )

    for group in counts.chunks(in_a_row else 2) {
      ui.row(gap: 1, () => {
        ui.spacer()
        for count in group { ui.label(count.text, style: count.style) }
      })
    }
  })
}

fn legend(app: App) {
  key = if app.visit.page.is_of_one_box() {
    "! is off the aging table."
  } else {
    "Figures are vase days."
  }

  // The figures are at the old rate until the next update comes.
  charged = app.snapshot.policy.cautious_rate
  rate = if app.wanted_rate == charged {
    plain(charged)
  } else {
    "{plain(charged)} → {plain(app.wanted_rate)}"
  }

  ui.label("{key} ~ includes estimated time. Cautious rate: {rate}", style: muted)
}
