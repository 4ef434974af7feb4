// What the screen shows, and what each key does.
import extra/term_ui as ui
import extra/tui { Style }
import ./app { App }
import ./details
import ./dialogs
import ./forms { SplitForm }
import ./listing { Tab }
import ./tables

// This runs again after every key, so it changes the state only inside a handler.
pub fn show(edit app: App) {
  top_line(edit app)
  ui.panel("", () => {
    search_bar(edit app)
    tables.show(app.store, app.tab, edit app.listings[Int(app.tab)], app.search is not none)
  })

  details_panel(app)
  if app.search is none { shortcuts(edit app) }
  ui.text(app.notice.text, style: if app.notice.is_error { ui.theme().error } else { Style {} })
  ui.key_help()
  dialogs.show(edit app)
}

fn shortcuts(edit app: App) {
  if ui.is_pressed(:char('/'), help: "find") { app.start_search() }
  if app.selected() is some(:segment(segment)) and ui.is_pressed(:char('s'), help: "split") {
    app.open(:split(SplitForm { segment }))
  }

  review_keys(edit app)
  editing_keys(edit app)
  if not app.history.is_empty() and ui.is_pressed(:char('u'), help: "undo") { app.undo() }
  if ui.is_pressed(:char('q'), help: "quit") { ui.quit() }
}

fn review_keys(edit app: App) {
  if app.store.roads.flagged_count() == 0 { return }
  if ui.is_pressed(:char('n'), help: "next flag") { app.go_to_flagged(:next) }
  if ui.is_pressed(:char('p'), help: "prev") { app.go_to_flagged(:previous) }

  some(:permit(id)) = app.selected() else return
  if app.is_flagged(:permit(id)) and ui.is_pressed(:char('c'), help: "clear") {
    app.clear_flags(id)
  }
}

fn editing_keys(edit app: App) {
  if ui.is_pressed(:char('a'), help: "add") { app.start_adding() }
  record = app.selected() else return
  if ui.is_pressed(:char('e'), help: "edit") { app.start_editing(record) }
  if ui.is_pressed(:char('d'), help: "delete") { app.open(:removal(record)) }
}

// The spacer has no gaps around it, so that counts of five digits fit in 80 columns.
fn top_line(edit app: App) {
  ui.row(padding: (1, 0), () => {
    tab_bar(edit app)
    ui.spacer()
    counts(app)
  })
}

fn tab_bar(edit app: App) {
  ui.row(gap: 3, () => {
    for tab in Tab.all {
      is_open = tab == app.tab
      ui.label("{tab.key} {tab.title}", style: Style {
        bold: is_open,
        underline: is_open,
        dim: not is_open,
      })

      if app.search is none and ui.is_pressed(:char(tab.key)) { app.tab = tab }
    }
  })
}

fn counts(app: App) {
  ui.row(gap: 2, () => {
    over = app.store.over_limit.size
    if over > 0 {
      ui.label("{over.with_commas()} over limit", style: tables.over_limit_style)
    }

    flagged = app.store.roads.flagged_count()
    if flagged == 0 {
      ui.label("Nothing to review", style: ui.theme().muted)
    } else {
      ui.label("{flagged.with_noun("permit", "permits")} to review", style: tables.flag_style)
    }
  })
}

fn search_bar(edit app: App) {
  if app.search is none { return }
  var typed = copy app.listing().query
  ui.row(gap: 1, () => {
    ui.label("Find:")
    is_entered = ui.text_input("find", edit typed, placeholder: "part of a name")
    app.listing().search(typed)
    ui.label(app.listing().rows.size.with_noun("match", "matches"), style: ui.theme().muted)
    if is_entered { app.end_search(app.selected()) }
  })

  ui.autofocus("find")
  if ui.is_pressed(:escape, help: "cancel") { app.end_search(none) }
}

fn details_panel(app: App) {
  name = app.selected().map(record => record.name_in(app.store.roads)) else ""
  lines = app.selected().map(record => details.of(app.store.roads, record)) else []

  // Naming the list after the record makes each record's details start at the top. Its name alone
  // won't do, since two permits may share one.
  list_name = app.selected().map(record => "details of {record} {name}") else "no details"
  ui.panel(name, height: :percent(50), padding: (1, 0), () => {
    ui.scroll_list(list_name, lines.size, takes_focus: app.search is none, index => {
      // A bridge's place wraps, since it's the end of a segment's name that says which half it is.
      if app.tab is :bridges and index == 0 {
        ui.text(lines[index].text, style: lines[index].style)
      } else {
        ui.label(lines[index].text, style: lines[index].style)
      }
    })
  })

  // A new flag or mark could otherwise be above the lines that are in sight.
  text = lines.map(line => Str(line.text)).join("\n")
  if ui.has_changed("details", text) { ui.scroll_to(list_name, 0) }
}
