// The table of records on each tab.
import extra/term_ui as ui
import ./listing { Listing, Tab }
import ./measures { height_text, milepost_text, weight_text }
import ./names
import ./network { Bridge, Network, Permit, Segment }
import ./store { Store }
import ./styles { flag_style, over_limit_style }

const segment_columns = [
  ui.TableColumn { title: "Segment", width: :weighted(2) },
  ui.TableColumn { title: "From" },
  ui.TableColumn { title: "To" },
  ui.TableColumn { title: "Mileposts", width: :fit },
]

const bridge_columns = [
  ui.TableColumn { title: "Bridge" },
  ui.TableColumn { title: "Segment" },
  ui.TableColumn { title: "Milepost", width: :fit, align: :right },
  ui.TableColumn { title: "Max weight", width: :fit, align: :right },
  ui.TableColumn { title: "Max height", width: :fit, align: :right },
]

const permit_columns = [
  ui.TableColumn { title: "Permit", width: :weighted(2) },
  ui.TableColumn { title: "From" },
  ui.TableColumn { title: "To" },
  ui.TableColumn { title: "Limit", width: :fixed(5) },
  ui.TableColumn { title: "Review", width: :fixed(7) },
]

// During a search, the keys that move the selection work while the focus stays on the input.
pub fn show(store: Store, tab: Tab, edit records: Listing, is_searching: Bool) {
  columns: [ui.TableColumn] = match tab {
    :segments => segment_columns
    :bridges => bridge_columns
    :permits => permit_columns
  }

  roads = store.roads
  rows = records.rows
  records.selected = ui.table_list(
    tab.name,
    columns,
    rows.size,
    records.selected,
    takes_focus: not is_searching,
    (row, column) => match rows[row] {
      :segment(id) => segment_cell(roads.segments.name_of(id), roads.segments.at(id), column)
      :bridge(id) => bridge_cell(roads, roads.bridges.at(id), column)
      :permit(id) => permit_cell(roads.permits.at(id), store.over_limit.has(id), column)
    },
  )
}

fn segment_cell(name: Str, segment: Segment, column: Size) {
  match column {
    0 => names.label(name)
    1 => names.label(segment.from)
    2 => names.label(segment.to)
    else => ui.label(segment.range_text())
  }
}

fn bridge_cell(roads: Network, bridge: Bridge, column: Size) {
  match column {
    0 => names.label(bridge.name)
    1 => names.label(roads.segments.name_of(bridge.segment))
    2 => ui.label(milepost_text(bridge.milepost), align: :right)
    3 => ui.label(weight_text(bridge.max_weight), align: :right)
    else => ui.label(height_text(bridge.max_height), align: :right)
  }
}

fn permit_cell(permit: Permit, is_over: Bool, column: Size) {
  match column {
    0 => names.label(permit.name)
    1 => names.label(permit.from)
    2 => names.label(permit.to)
    3 => ui.label(if is_over { "OVER" } else { "" }, style: over_limit_style)
    else => ui.label(if permit.is_flagged() { "FLAGGED" } else { "" }, style: flag_style)
  }
}
