// What the screen shows, and what each key does.
import extra/term_ui as ui
import extra/tui { Run, Style }
import ./app { App, Tab }
import ./details
import ./tables

// This runs again after every key, so it changes the state only inside a handler.
pub fn show(edit app: App) {
  tab_bar(edit app)
  ui.panel("", () => match app.tab {
    :segments => tables.segments(app.roads, edit app.segments)
    :bridges => tables.bridges(app.roads, edit app.bridges)
    :permits => tables.permits(app.roads, edit app.permits)
  })

  details_panel(app)
  if ui.is_pressed(:char('q'), help: "quit") { ui.quit() }
  ui.key_help()
}

fn tab_bar(edit app: App) {
  ui.row(
    gap: 3,
    padding: (1, 0),
    () => for tab in Tab.all {
      style = if tab == app.tab {
        Style { bold: true, underline: true }
      } else {
        Style { dim: true }
      }

      ui.label("{tab.key} {tab.title}", style: style)
      if ui.is_pressed(:char(tab.key)) { app.tab = tab }
    },
  )
}

fn details_panel(app: App) {
  (name, lines) = selected_details(app) else ("", [])

  // Naming it after the record makes each record's details start at the top.
  ui.panel(name, height: :percent(50), padding: (1, 0), () => {
    ui.scroll_list("details of {name}", lines.size, index => {
      ui.label(lines[index].text, style: lines[index].style)
    })
  })
}

// Returns the selected record's name and details.
fn selected_details(app: App) -> (Text, List<Run>)? {
  match app.tab {
    :segments => {
      id = try app.segments.current()
      (app.roads.segments.name_of(id), details.of_segment(app.roads, id))
    }
    :bridges => {
      id = try app.bridges.current()
      (app.roads.bridges.at(id).name, details.of_bridge(app.roads, id))
    }
    :permits => {
      id = try app.permits.current()
      (app.roads.permits.at(id).name, details.of_permit(app.roads, id))
    }
  }
}
