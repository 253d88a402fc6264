type Part = List<(u8, u8)> where it.size > 0

test "parts that are encoded apart join into the encoding of the whole" (parts: [Part; 3]) {
  var joined = Encoded(), whole = List<u8>()
  for part in parts {
    bytes = part.flat_map(((byte, length)) => List.filled(Int(length) + 1, byte % 3))
    var changes = List<Change>()
    encode(bytes, edit changes)
    joined.add(changes, bytes.size)
    whole.extend(bytes)
  }

  var decoded = List.filled(joined.size, u8(9))
  decode(joined.changes, edit decoded)
  expect decoded == whole
  expect joined.changes.size == whole.chunks_by(byte => byte).size
}
