// Reads decimal digits from eight bytes of text at once. The first byte is a word's lowest.

const each_byte: u64 = 0x0101_0101_0101_0101

// Returns the eight bytes from `at`, with zeros for any past the end.
pub inline fn word_at(text: [u8], at: Size) -> u64 {
  text.le64(at) else text[min(at, text.size)..].load_le64_padded()
}

// Turns each digit into its value. Any other byte becomes more than 9.
pub inline fn values_of(text: u64) -> u64 { text ^ (each_byte * '0') }

// Sets the top bit of the first byte that's more than 9, and of none before it.
pub inline fn non_digits(values: u64) -> u64 {
  ((values +% each_byte * (0x80 - 10)) | values) & (each_byte * 0x80)
}

// Joins eight digits' values into pairs, then fours, and then one number.
inline fn number_of(values: u64) -> u32 {
  pairs = ((values *% (10 * 256 + 1)) >> 8) & 0x00ff_00ff_00ff_00ff
  fours = ((pairs *% (100 * 65_536 + 1)) >> 16) & 0x0000_ffff_0000_ffff
  u32((fours *% ((10_000 << 32) + 1)) >> 32)
}

// The same for four digits, which suits vectors better.
pub inline fn number_of_four(values: u32) -> u32 {
  pairs = ((values *% (10 * 256 + 1)) >> 8) & 0x00ff_00ff
  (pairs *% (100 * 65_536 + 1)) >> 16
}

// Returns the number that the text's first digits spell, and how many of them there are.
pub inline fn leading(text: u64) -> (u32, Size) {
  values = values_of(text)
  length = non_digits(values).trailing_zeros() / 8
  half_shift = 32 - 4 * length
  (number_of((values <<% half_shift) <<% half_shift), length)
}
