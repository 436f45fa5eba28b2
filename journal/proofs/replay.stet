// Replaying just a block's chain gives what going through the whole journal would.

import ../../device { block_size }
import ../index { Chain, Index, Position }
import ../page
import ../ring { Record, Records, left_by, records_of }

// One byte of one block, and what its home block has there.
pub data Spot { block: u32, at: Int where 0 <= it < block_size, home: u8 }

// The plain way: every record of the first `count` journal blocks, in order, with no index.
spec fn fully_replayed(log: [List<u8>], count: Int, spot: Spot) -> u8 {
  require 0 <= count <= log.size
  decreases count

  if count == 0 { return spot.home }
  replayed(records_of(log[count - 1]), spot, fully_replayed(log, count - 1, spot))
}

spec fn replayed(records: [Record], spot: Spot, start: u8) -> u8 {
  last = records.last() else return start
  earlier = replayed(records[..records.size - 1], spot, start)
  if last.block != spot.block { return earlier }
  match last.kind {
    :first => page.written(last.patch, spot.at) else spot.home
    :image => page.written(last.patch, spot.at) else 0
    :next => page.written(last.patch, spot.at) else earlier
    :freed => spot.home
  }
}

// Indexes the journal as a mount does, and replays one chain as a read does. `log` has the records
// of each journal block. Returns none where those would report damage.
pub fn lazily_replayed(log: [List<u8>], spot: Spot) -> u8? {
  claim if result is some(byte) { byte == fully_replayed(log, log.size, spot) }

  entries = try indexed(log, spot)
  chain = entries.chains.get(spot.block) else return spot.home
  var bytes = List.filled(block_size, base_of(chain, spot))
  for i, position in chain.positions() {
    invariant bytes[spot.at] == through(log, chain.positions()[..i], spot, base_of(chain, spot))

    if not ring.apply_records(log[position], spot.block, edit bytes) { return none }
  }

  bytes[spot.at]
}

fn base_of(chain: Chain, spot: Spot) -> u8 {
  if chain.from_zeros { 0 } else { spot.home }
}

spec fn through(log: [List<u8>], positions: [Position], spot: Spot, base: u8) -> u8 {
  last = positions.last() else return base
  earlier = through(log, positions[..positions.size - 1], spot, base)
  if last >= log.size { return earlier }
  left_by(records_of(log[last]), spot.block, spot.at) else earlier
}

// Whether a chain gives `byte`, once the first `count` journal blocks are indexed.
spec fn gives(log: [List<u8>], count: Int, chain: Chain?, spot: Spot, byte: u8) -> Bool {
  some(own) = chain else return byte == spot.home
  (every position in own.positions() { position < count })
    and byte == through(log, own.positions(), spot, base_of(own, spot))
}

// The same, when the records in `done` of the next block are indexed too.
spec fn gives_midway(
  log: [List<u8>],
  count: Int,
  done: [Record],
  chain: Chain?,
  spot: Spot,
  byte: u8,
) -> Bool {
  some(own) = chain else return byte == spot.home
  latest = left_by(done, spot.block, spot.at)
  if own.positions()[own.size - 1] != count {
    return latest is none and gives(log, count, own, spot, byte)
  }

  earlier = own.positions()[..own.size - 1]
  (every position in earlier { position < count })
    and byte == (latest else through(log, earlier, spot, base_of(own, spot)))
}

fn indexed(log: [List<u8>], spot: Spot) -> Index? {
  claim if result is some(entries) {
    gives(log, log.size, entries.chains.get(spot.block), spot, fully_replayed(log, log.size, spot))
  }

  var entries = Index.new()
  for position, bytes in log {
    invariant gives(
      log,
      position,
      entries.chains.get(spot.block),
      spot,
      fully_replayed(log, position, spot),
    )

    spec all = records_of(bytes)
    spec start = fully_replayed(log, position, spot)
    spec var seen = 0
    var rest = Records { bytes }
    while rest.next() is some(record) {
      invariant entries.tail == 0
        and 0 <= seen <= all.size
        and records_of(rest.bytes) == all[seen..]
      invariant gives_midway(
        log,
        position,
        all[..seen],
        entries.chains.get(spot.block),
        spot,
        replayed(all[..seen], spot, start),
      )

      if not entries.add(record.block, record.kind, position) { return none }
      spec seen += 1
    }
  }

  entries
}
