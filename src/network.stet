// The road network, and the rules that every change to it keeps. Nothing here knows about the
// screen or the file.
import idmap { Id, NamedIdMap }
import ./measures { Milepost, Name }

// A stretch of two-way road, from the junction `from` at milepost `start` to the junction `to` at
// milepost `end`. Two segments meet where they name the same junction.
pub data Segment { from: Name, to: Name, start: Milepost, end: Milepost }

// Why a change was refused.
pub type Refusal = name_taken(Text) | no_length

pub Refusal is Shown {
  fn text(self) -> Text {
    match self {
      :name_taken(name) => "There's already a segment named {name}."
      :no_length => "A segment has to end at a higher milepost than it starts."
    }
  }
}

pub type Network { pub readonly segments: NamedIdMap<Text, Segment> = NamedIdMap.new() }
  claim every id: Id<Segment> {
    if @segments.get(id) is some(s) { s.start < s.end }
  }

pub fn Network.new() -> Network { Network {} }

pub fn Network.add_segment(edit self, name: Name, take segment: Segment) -> Id<Segment> {
  if segment.start >= segment.end { fail Refusal.no_length }
  @segments.add(name, segment) else fail Refusal.name_taken(name)
}
