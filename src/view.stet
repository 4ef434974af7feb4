// What the screen shows, and what each key does.
import extra/term_ui as ui
import extra/tui { Run, Style }
import ./app { App }
import ./details
import ./dialogs
import ./forms { RenameForm, SplitForm }
import ./listing { Tab }
import ./styles { flag_style, over_limit_style }
import ./tables

// This runs again after every key, so it changes the state only inside a handler.
pub fn show(edit app: App) {
  top_line(edit app)
  ui.panel("", () => {
    search_bar(edit app)
    tables.show(app.store, app.tab, edit app.listings[Int(app.tab)], app.search is not none)
  })

  details_panel(app)
  notice_line(app)
  if app.search is none { shortcuts(edit app) }
  ui.key_help()
  dialogs.show(edit app)
}

fn notice_line(app: App) {
  is_current = app.notice.about is none or app.notice.about == app.selected()
  style = if app.notice.is_error { ui.theme().error } else { Style {} }
  ui.text(if is_current { app.notice.text } else { "" }, style: style)
}

fn shortcuts(edit app: App) {
  if ui.is_pressed(:char('/'), help: "find") { app.start_search() }
  if app.selected() is some(:segment(segment)) and ui.is_pressed(:char('s'), help: "split") {
    app.open(:split(SplitForm { segment }))
  }

  is_reviewing = app.store.roads.flagged_count() > 0
  if is_reviewing { review_keys(edit app) }
  extra_keys(edit app, has_own_line: is_reviewing)
  editing_keys(edit app)
  if not app.history.is_empty() and ui.is_pressed(:char('u'), help: "undo") { app.undo() }
  if ui.is_pressed(:char('q'), help: "quit") { ui.quit() }
}

fn review_keys(edit app: App) {
  if ui.is_pressed(:char('n'), help: "next flag") { app.go_to_marked(:flagged, :next) }
  if ui.is_pressed(:char('p'), help: "prev") { app.go_to_marked(:flagged, :previous) }

  some(:permit(id)) = app.selected() else return
  if app.has_mark(:permit(id), :flagged) and ui.is_pressed(:char('c'), help: "clear") {
    app.clear_flags(id)
  }
}

// During a review the other keys fill 80 columns, and `key_help` would wrap between a key and what
// it does. So these then have a line of their own.
fn extra_keys(edit app: App, has_own_line: Bool) {
  ui.row(gap: 2, () => {
    if app.selected() is some(:segment(id)) and listed_key(app, 'j', "rename", has_own_line) {
      app.open(:rename(RenameForm { junction: app.store.roads.segments.at(id).to }))
    }

    if not app.store.over_limit.is_empty() and listed_key(app, 'o', "next over", has_own_line) {
      app.go_to_marked(:over_limit, :next)
    }

    if app.selected() is some(:permit(id)) and listed_key(app, 'r', "reroute", has_own_line) {
      app.start_rerouting(id)
    }
  })
}

// Returns true when the key is pressed. Like all the help, it isn't shown under a dialog.
fn listed_key(app: App, key: Char, help: Str, has_own_line: Bool) -> Bool {
  if not has_own_line { return ui.is_pressed(:char(key), help: help) }
  if app.dialog is none and app.conflict is none {
    ui.styled_text([Run { text: "{key} " }, Run { text: help, style: ui.theme().muted }])
  }

  ui.is_pressed(:char(key))
}

fn editing_keys(edit app: App) {
  if ui.is_pressed(:char('a'), help: "add") { app.start_adding() }
  record = app.selected() else return
  if ui.is_pressed(:char('e'), help: "edit") { app.start_editing(record) }
  if ui.is_pressed(:char('d'), help: "delete") { app.open(:removal(record)) }
}

// The spacer has no gaps around it, so that counts of five digits fit in 80 columns.
fn top_line(edit app: App) {
  ui.row(padding: (1, 0), () => {
    tab_bar(edit app)
    ui.spacer()
    counts(app)
  })
}

fn tab_bar(edit app: App) {
  ui.row(gap: 3, () => {
    for tab in Tab.all {
      is_open = tab == app.tab
      ui.label("{tab.key} {tab.title}", style: Style {
        bold: is_open,
        underline: is_open,
        dim: not is_open,
      })

      if app.search is none and ui.is_pressed(:char(tab.key)) { app.tab = tab }
    }
  })
}

fn counts(app: App) {
  ui.row(gap: 2, () => {
    over = app.store.over_limit.size
    if over > 0 {
      ui.label("{over.with_commas()} over limit", style: over_limit_style)
    }

    flagged = app.store.roads.flagged_count()
    if flagged == 0 {
      ui.label("Nothing to review", style: ui.theme().muted)
    } else {
      ui.label("{flagged.with_noun("permit", "permits")} to review", style: flag_style)
    }
  })
}

fn search_bar(edit app: App) {
  if app.search is none { return }
  var typed = copy app.listing().query
  ui.row(gap: 1, () => {
    ui.label("Find:")
    is_entered = ui.text_input("find", edit typed, placeholder: "part of a name")
    app.listing().search(typed)
    ui.label(app.listing().rows.size.with_noun("match", "matches"), style: ui.theme().muted)
    if is_entered { app.end_search(app.selected()) }
  })

  ui.autofocus("find")
  if ui.is_pressed(:escape, help: "cancel") { app.end_search(none) }
}

fn details_panel(app: App) {
  name = app.selected().map(record => record.name_in(app.store.roads)) else ""
  lines = app.selected().map(record => details.of(app.store.roads, record)) else []

  // Naming the list after the record makes each record's details start at the top. Its name alone
  // won't do, since two permits may share one.
  list_name = app.selected().map(record => "details of {record} {name}") else "no details"
  ui.panel(name, height: :percent(50), padding: (1, 0), () => {
    ui.scroll_list(list_name, lines.size, takes_focus: app.search is none, index => {
      details.Line { text, style, wraps } = lines[index]
      if wraps { ui.text(text, style: style) } else { ui.label(text, style: style) }
    })
  })

  // A new flag or mark could otherwise be above the lines that are in sight.
  text = lines.map(line => Str(line.text)).join("\n")
  if ui.has_changed("details", text) { ui.scroll_to(list_name, 0) }
}
