// Wraps a snapshot in a checksum, since damage can turn an embargo into another valid time.
// A sealed snapshot is "EMB1", the big-endian CRC-32C of its contents, and then the contents.

import crc

const marker: u32 = 0x454d_4231
const header_size = 8
const crc32c_tables = crc.Crc.of(0x82f6_3b78)

pub fn seal(contents: [u8]) -> List<u8> {
  claim is_sealed(result) and result[header_size..] == contents

  var snapshot = List<u8>()
  snapshot.put_be32(marker)
  snapshot.put_be32(checksum(contents))
  snapshot.extend(contents)
  snapshot
}

// Returns a snapshot's contents, or none if it's damaged or has no checksum.
pub fn unseal(snapshot: [u8]) -> [u8]? {
  claim (result is not none) == is_sealed(snapshot)

  if snapshot.size < header_size or snapshot.be32(0) != marker { return none }
  contents = snapshot[header_size..]
  if snapshot.be32(4) == checksum(contents) { contents } else { none }
}

// Once it's compiled to Go, this is about four times as fast as `crc.crc32c`.
fn checksum(contents: [u8]) -> u32 {
  claim result == crc.crc32c_of(0, contents)

  ~crc32c_tables.update_portable(0xffff_ffff, contents)
}

pub spec fn is_sealed(snapshot: [u8]) -> Bool {
  snapshot.size >= header_size
    and snapshot.be32(0) == marker
    and snapshot.be32(4) == crc.crc32c_of(0, snapshot[header_size..])
}

pub proof fn one_changed_byte_breaks_the_seal(snapshot: [u8], damaged: [u8], at: Size) {
  require is_sealed(snapshot) and differs_only_at(snapshot, damaged, at)
  claim unseal(damaged) is none

  if at >= header_size {
    contents = snapshot[header_size..]
    crc.crc32c_shows_change(0, contents, at - header_size, damaged[at])
  }
}

pub spec fn differs_only_at(first: [u8], second: [u8], at: Int) -> Bool {
  0 <= at < first.size
    and second.size == first.size
    and every index in 0..first.size { (first[index] != second[index]) == (index == at) }
}
