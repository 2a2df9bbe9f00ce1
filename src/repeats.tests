// Few bits vary, so that keys often repeat, share a slot or have a tag of 0.
fn hash_from(bits: u8) -> u64 {
  (u64(bits & 1) << 63) | (u64((bits >> 1) & 7) << 50) | (u64((bits >> 4) & 3) << 24) | bits
}

test "exactly the keys that repeat are suspected" (given: List<List<u8>>) {
  hashes = given.map(batch => batch.map(hash_from))
  keys = hashes.flatten().map(key_of)
  repeated = Set.of(keys.filter(key => keys.count(other => other == key) > 1))
  batches = List
    .filled_by(hashes.size, number => Size(number))
    .filter(number => hashes[number].any(hash => repeated.has(key_of(hash))))
  expect find(hashes.map(batch => Keys.of(batch))) == Suspects { keys: repeated, batches }
}
