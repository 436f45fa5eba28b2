import ../index { Kind }

// Has a record for each pair, which sets that byte of block 5 to 1.
fn journal_block(changes: [(Kind, u8)]) -> List<u8> {
  var records = List<u8>()
  for (kind, at) in changes {
    records.extend([5, 0, 0, 0, u8(Int(kind)), 5, 0, at, 0, 1, 0, 1])
  }

  records
}

fn first_bytes(log: [List<u8>]) -> List<u8?> {
  List.filled_by(3, at => lazily_replayed(log, Spot { block: 5, at, home: 9 }))
}

test "a chain is replayed from its start, and not once its block is freed" {
  var log: List<List<u8>> = [journal_block([(:first, 0)]), journal_block([(:next, 1)])]
  expect first_bytes(log) == [1, 1, 9]
  log.push(journal_block([(:next, 0), (:image, 2)]))
  expect first_bytes(log) == [0, 0, 1]
  log.push(journal_block([(:next, 0), (:freed, 0)]))
  expect first_bytes(log) == [9, 9, 9]
  log.push(journal_block([(:next, 0)]))
  expect first_bytes(log) == [none, none, none]
}
