// What the screen shows, and what each key does.
import extra/term_ui as ui
import ./app { App }
import ./measures { milepost_text }

const segment_columns = [
  ui.TableColumn { title: "Segment", width: :weighted(2) },
  ui.TableColumn { title: "From" },
  ui.TableColumn { title: "To" },
  ui.TableColumn { title: "Mileposts", width: :fit },
]

// This runs again after every key, so it changes the state only inside a handler.
pub fn show(edit app: App) {
  ui.panel("Segments", () => segment_table(edit app))
  if ui.is_pressed(:char('q'), help: "quit") { ui.quit() }
  ui.key_help()
}

fn segment_table(edit app: App) {
  rows = app.segments.rows
  app.segments.selected = ui.table_list(
    "segments",
    segment_columns,
    rows.size,
    app.segments.selected,
    (row, column) => {
      segment = app.roads.segments.at(rows[row])
      match column {
        0 => ui.label(app.roads.segments.name_of(rows[row]))
        1 => ui.label(segment.from)
        2 => ui.label(segment.to)
        else => ui.label("{milepost_text(segment.start)} to {milepost_text(segment.end)}")
      }
    },
  )
}
