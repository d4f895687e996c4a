// How the ledger is laid out in its file.
part of store

// The ledger's file has this mark, a CRC-32 of the rest, and then the ledger's bytes.
const mark: [u8] = "nevercame\n"
const header_size = mark.size + 4

fn encode_ledger(book: Ledger) -> List<u8> {
  body = bytes.encode(book)
  concat([mark, crc.crc32(0, body).be_bytes(), body])
}

// Returns none if it's damaged.
pub fn decode_ledger(contents: [u8]) -> Ledger? {
  // Earlier builds saved the ledger's bytes alone.
  if not contents.starts_with(mark) { return bytes.try_decode<Ledger>(contents) }
  body = try contents.slice(header_size, contents.size)
  if contents.be32(mark.size) != crc.crc32(0, body) { return none }
  bytes.try_decode<Ledger>(body)
}
