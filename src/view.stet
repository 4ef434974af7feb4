// What the screen shows, and what each key does.
import extra/term_ui as ui
import extra/tui { Style }
import ./app { App, Tab }
import ./tables

// This runs again after every key, so it changes the state only inside a handler.
pub fn show(edit app: App) {
  tab_bar(edit app)
  ui.panel("", () => match app.tab {
    :segments => tables.segments(app.roads, edit app.segments)
    :bridges => tables.bridges(app.roads, edit app.bridges)
    :permits => tables.permits(app.roads, edit app.permits)
  })

  if ui.is_pressed(:char('q'), help: "quit") { ui.quit() }
  ui.key_help()
}

fn tab_bar(edit app: App) {
  ui.row(
    gap: 3,
    padding: (1, 0),
    () => for tab in Tab.all {
      style = if tab == app.tab {
        Style { bold: true, underline: true }
      } else {
        Style { dim: true }
      }

      ui.label("{tab.key} {tab.title}", style: style)
      if ui.is_pressed(:char(tab.key)) { app.tab = tab }
    },
  )
}
