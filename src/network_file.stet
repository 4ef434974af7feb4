// The network as JSON. Records refer to segments by name, so that people can read and edit it.
import json { Json }
import ./measures { Milepost, Name }
import ./network { Network, Segment }

data Saved { segments: List<SavedSegment> = [] }
data SavedSegment { name: Name, from: Name, to: Name, start: Milepost, end: Milepost }

Saved is Json { is_saved = true }

// What's wrong with a file, and where.
pub data Invalid { reason: Text }

// Each record goes through the same checks as one that a clerk adds.
pub fn decode(bytes: [u8]) -> Network {
  saved = json.decode_strict<Saved>(bytes) catch e { fail Invalid { reason: describe(e, bytes) } }
  var roads = Network.new()
  for entry in saved.segments {
    load_segment(edit roads, entry) catch e { fail Invalid { reason: "segment {entry.name}: {e}" } }
  }

  roads
}

fn describe(problem: json.Error, bytes: [u8]) -> Text {
  reason = "{problem.path} {problem.reason}".trim()
  offset = problem.offset else return reason
  "line {bytes.first_items(offset).count(byte => byte == '\n') + 1}: {reason}"
}

fn load_segment(edit roads: Network, entry: SavedSegment) {
  segment = Segment { from: entry.from, to: entry.to, start: entry.start, end: entry.end }
  _ = roads.add_segment(entry.name, segment)
}
