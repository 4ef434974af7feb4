// The table of records on each tab.
import idmap { Id }
import extra/term_ui as ui
import extra/tui { Style }
import ./listing { Listing }
import ./measures { height_text, milepost_text, weight_text }
import ./network { Bridge, Network, Permit, Segment }

const segment_columns = [
  ui.TableColumn { title: "Segment", width: :weighted(2) },
  ui.TableColumn { title: "From" },
  ui.TableColumn { title: "To" },
  ui.TableColumn { title: "Mileposts", width: :fit },
]

const bridge_columns = [
  ui.TableColumn { title: "Bridge" },
  ui.TableColumn { title: "Segment" },
  ui.TableColumn { title: "Milepost", width: :fit, align: :right },
  ui.TableColumn { title: "Max weight", width: :fit, align: :right },
  ui.TableColumn { title: "Max height", width: :fit, align: :right },
]

const permit_columns = [
  ui.TableColumn { title: "Permit", width: :weighted(2) },
  ui.TableColumn { title: "From" },
  ui.TableColumn { title: "To" },
  ui.TableColumn { title: "Review", width: :fixed(7) },
]

pub const flag_style = Style { color: :yellow, bold: true }

pub fn segments(roads: Network, edit records: Listing<Segment>) {
  show_table("segments", segment_columns, edit records, (id, column) => {
    segment = roads.segments.at(id)
    match column {
      0 => ui.label(roads.segments.name_of(id))
      1 => ui.label(segment.from)
      2 => ui.label(segment.to)
      else => ui.label(segment.range_text())
    }
  })
}

pub fn bridges(roads: Network, edit records: Listing<Bridge>) {
  show_table("bridges", bridge_columns, edit records, (id, column) => {
    bridge = roads.bridges.at(id)
    match column {
      0 => ui.label(bridge.name)
      1 => ui.label(roads.segments.name_of(bridge.segment))
      2 => ui.label(milepost_text(bridge.milepost), align: :right)
      3 => ui.label(weight_text(bridge.max_weight), align: :right)
      else => ui.label(height_text(bridge.max_height), align: :right)
    }
  })
}

pub fn permits(roads: Network, edit records: Listing<Permit>) {
  show_table("permits", permit_columns, edit records, (id, column) => {
    permit = roads.permits.at(id)
    match column {
      0 => ui.label(permit.name)
      1 => ui.label(permit.from)
      2 => ui.label(permit.to)
      else => ui.label(if permit.is_flagged() { "FLAGGED" } else { "" }, style: flag_style)
    }
  })
}

fn show_table<T>(
  name: Str,
  columns: [ui.TableColumn],
  edit records: Listing<T>,
  cell: fn(Id<T>, Size),
) {
  rows = records.rows
  records.selected = ui.table_list(name, columns, rows.size, records.selected, (row, column) => {
    cell(rows[row], column)
  })
}
