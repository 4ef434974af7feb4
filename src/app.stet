// The state of the editor, and what a clerk can do to it.
import ./listing { Listing }
import ./network { Network, Segment }

pub data App { roads: Frozen<Network>, segments: Listing<Segment> }

pub fn App.new(take roads: Network) -> App {
  segments = roads.segments.by_id.ids().map(id => (id, copy roads.segments.name_of(id)))
  App { roads: Frozen.of(roads), segments: Listing.new(segments) }
}
