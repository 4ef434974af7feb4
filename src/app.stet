// The state of the editor, and what a clerk can do to it.
import ./listing { Listing }
import ./network { Bridge, Network, Segment }

pub table Tab | title: Str | key: Char {
  segments    | "Segments" | '1'
  bridges     | "Bridges"  | '2'
}

pub data App {
  roads: Frozen<Network>,
  tab: Tab = :segments,
  segments: Listing<Segment>,
  bridges: Listing<Bridge>,
}

pub fn App.new(take roads: Network) -> App {
  segments = roads.segments.by_id.ids().map(id => (id, copy roads.segments.name_of(id)))
  bridges = roads.bridges.ids().map(id => (id, Text(roads.bridges.at(id).name)))
  App { roads: Frozen.of(roads), segments: Listing.new(segments), bridges: Listing.new(bridges) }
}
