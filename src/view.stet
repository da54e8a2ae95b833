// The frame around every page, and the keys that work everywhere.
import extra/term_ui as ui
import extra/tui { Run, Style }
import ./app { App }
import ./freshness { Status }
import ./lists
import ./words { muted, plain, status_style, status_title }

const urgent: List<Status> = [:missed, :at_risk, :close]

pub fn show(edit app: App) {
  ui.column(padding: (1, 0), () => {
    heading(app)
    ui.separator()
    lists.orders(edit app)
    ui.separator()
    legend(app)
    ui.key_help()
  })

  if ui.is_pressed(:char('q'), help: "quit") { ui.quit() }
}

fn heading(app: App) {
  ui.row(gap: 2, () => {
    ui.label("Flower Freshness Ledger", style: Style { bold: true })
    ui.spacer()
    ui.label(app.local.format("as of %a %d %b %Y %H:%M %Z", Moment.from_seconds(app.snapshot.now)))
  })

  ui.row(gap: 2, () => {
    ui.spacer()
    for status in urgent {
      count = app.snapshot.orders.count(line => line.status == status)
      if count > 0 {
        ui.label("{count} {status_title(status)}", style: status_style(status))
      }
    }
  })
}

fn legend(app: App) {
  rate = plain(app.snapshot.policy.cautious_rate)
  ui.label(
    "Figures are vase days. ~ includes estimated time. Cautious rate: {rate} a day.",
    style: muted,
  )
}
