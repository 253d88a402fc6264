test "the leading digits are read, whatever follows" (number: u32, length: u8, rest: [u8; 8]) {
  text = concat([Int(number).zero_pad(8).last_bytes(length % 9), rest])
  count = text[..8].find_where(byte => not byte.is_digit()) else 8
  expect leading(text.load_le64(0)) == (u32(text[..count].parse_digits(10) else 0), count)
}
