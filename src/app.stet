// The state of the editor, and what a clerk can do to it.
import ./listing { Listing }
import ./network { Bridge, Network, Permit, Segment }

pub table Tab | title: Str | key: Char {
  segments    | "Segments" | '1'
  bridges     | "Bridges"  | '2'
  permits     | "Permits"  | '3'
}

pub data App {
  roads: Frozen<Network>,
  tab: Tab = :segments,
  segments: Listing<Segment>,
  bridges: Listing<Bridge>,
  permits: Listing<Permit>,
}

pub fn App.new(take roads: Network) -> App {
  segments = roads.segments.by_id.ids().map(id => (id, Text(roads.segments.name_of(id))))
  bridges = roads.bridges.ids().map(id => (id, Text(roads.bridges.at(id).name)))
  permits = roads.permits.ids().map(id => (id, Text(roads.permits.at(id).name)))
  App {
    roads: Frozen.of(roads),
    segments: Listing.new(segments),
    bridges: Listing.new(bridges),
    permits: Listing.new(permits),
  }
}
