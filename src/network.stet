// The road network, and the rules that every change to it keeps. Nothing here knows about the
// screen or the file.
import idmap { Id, IdMap, NamedIdMap }
import ./measures { Inches, Milepost, Name, Pounds, milepost_text }

// A stretch of two-way road, from the junction `from` at milepost `start` to the junction `to` at
// milepost `end`. Two segments meet where they name the same junction.
pub data Segment { from: Name, to: Name, start: Milepost, end: Milepost }

pub data Bridge {
  name: Name,
  segment: Id<Segment>,
  milepost: Milepost,
  max_weight: Pounds,
  max_height: Inches,
}

// Why a change was refused.
pub type Refusal = name_taken(Text) | no_length | off_segment(Segment)

pub Refusal is Shown {
  fn text(self) -> Text {
    match self {
      :name_taken(name) => "There's already a segment named {name}."
      :no_length => "A segment has to end at a higher milepost than it starts."
      :off_segment(segment) => "The milepost has to be from {segment.range_text()}."
    }
  }
}

pub fn Segment.range_text(self) -> Text { "{milepost_text(@start)} to {milepost_text(@end)}" }

pub type Network {
  pub readonly segments: NamedIdMap<Text, Segment> = NamedIdMap.new(),
  pub readonly bridges: IdMap<Bridge> = IdMap.new(),
}
  claim every id: Id<Segment> {
    if @segments.get(id) is some(s) { s.start < s.end }
  }
  // Every bridge is on a segment that exists, at a milepost within its range.
  claim every id: Id<Bridge> {
    if @bridges.get(id) is some(bridge) { is_placed(bridge, @segments) }
  }

spec fn is_placed(bridge: Bridge, segments: NamedIdMap<Text, Segment>) -> Bool {
  segments.get(bridge.segment) is some(segment) and segment.start <= bridge.milepost <= segment.end
}

pub fn Network.new() -> Network { Network {} }

pub fn Network.add_segment(edit self, name: Name, take segment: Segment) -> Id<Segment> {
  if segment.start >= segment.end { fail Refusal.no_length }
  @segments.add(name, segment) else fail Refusal.name_taken(name)
}

pub fn Network.add_bridge(edit self, take bridge: Bridge) -> Id<Bridge> {
  require @segments.has(bridge.segment)

  @check_bridge(bridge)
  @bridges.add(bridge)
}

fn Network.check_bridge(self, bridge: Bridge) {
  require @segments.has(bridge.segment)
  claim succeeds == is_placed(bridge, @segments)

  segment = @segments.at(bridge.segment)
  if not segment.start <= bridge.milepost <= segment.end { fail Refusal.off_segment(segment) }
}
