// The network, together with the file that holds it.
import file_changes { Snapshot }
import idmap { Id }
import io
import ./loads { are_over_a_limit, permits_over_a_limit }
import ./network { Network, Permit }
import ./network_file

// `roads` is what's on the screen, and only a save that succeeded can change it.
pub type Store {
  pub readonly path: Path,
  pub readonly roads: Frozen<Network>,
  // The permits in `roads` that are over a limit. Finding them at every key would be too slow.
  pub readonly over_limit: Frozen<Set<Id<Permit>>>,
  // What the file held when it was last read or written here, even by a save that then failed.
  seen: Frozen<Snapshot>,
  // There was no file, but a save found that someone else had made one. Even if theirs is damaged
  // and then moved aside, it's too late to create it here.
  is_made_elsewhere: Bool = false,
}
  claim are_over_a_limit(@roads, @over_limit)

// A missing file is an empty network, and the first save creates it.
pub fn Store.open(path: Path) -> Store {
  // The network comes from the very bytes that a save will expect to find.
  claim if succeeds {
    result.path == path and any file_changes.snapshot(read_from, _) returned seen {
      read_from == path and result.seen.bytes == seen.bytes
    }
  }

  claim if succeeds {
    match result.seen.bytes {
      some(bytes) => identical(result.roads.value, network_file.decode(bytes))
      none => identical(result.roads.value, Network.new())
    }
  }

  seen = file_changes.snapshot(path)
  roads = if seen.bytes is some(bytes) { network_file.decode(bytes) } else { Network.new() }
  over_limit = Frozen.of(permits_over_a_limit(roads))
  Store { path, roads: Frozen.of(roads), over_limit, seen: Frozen.of(seen) }
}

pub fn Store.has_file(self) -> Bool { @seen.bytes is not none }

// A save failed, but its change may be in the file, where a power cut could still lose it.
// `is_in_file` is true if it was seen there.
pub data Unconfirmed { reason: Text, is_in_file: Bool = false }

// Fails with `changed` if someone else has changed the file since it was seen here.
pub fn Store.save(edit self, take roads: Frozen<Network>) {
  // It writes only this network, to this file, and over the version that it last saw.
  claim before Snapshot.replace_if_unchanged(expected, path, bytes) {
    expected.bytes == old @seen.bytes
      and path == old @path
      and bytes == network_file.encode(old roads).bytes
  }

  // It then holds the network that it wrote, and the next save will expect those bytes.
  claim succeeds == Snapshot.replace_if_unchanged returned _
  claim if succeeds {
    identical(@roads, old roads)
      and @seen.bytes == network_file.encode(@roads).bytes
      and @path == old @path
  }

  claim if fails { identical(@roads, old @roads) and @path == old @path }

  // After a failure, the only other version that it will write over is the one that it just wrote.
  claim @seen.bytes == old @seen.bytes or @seen.bytes == network_file.encode(old roads).bytes

  if @is_made_elsewhere { fail io.error(@path, :changed) }
  bytes = network_file.encode(roads).into_bytes()
  @seen.replace_if_unchanged(@path, bytes) catch e {
    if e.reason is :changed {
      @is_made_elsewhere = not @has_file()
      fail e
    }

    // The disk can fail after the new file has taken the old one's place, and someone else may have
    // saved on top of that already.
    now = file_changes.snapshot(@path) catch _ { fail Unconfirmed { reason: e.unquoted() } }
    if now.bytes == bytes {
      @seen = Frozen.of(now)
    } else if now.bytes == @seen.bytes or e.reason is :missing {
      fail e
    }

    fail Unconfirmed { reason: e.unquoted(), is_in_file: @seen.bytes == bytes }
  }

  @seen = Frozen.of(Snapshot { bytes })
  @over_limit = Frozen.of(permits_over_a_limit(roads))
  @roads = roads
}
