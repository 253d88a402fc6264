import ./decoding { chunks_of, expect_zlib }

fn stripe(y: Size, edit row: [u8]) { row[y % row.size..].fill(1) }

fn striped_section(layout: Layout, number: Size) -> Section {
  var encoder = Encoder(layout, number)
  for y in encoder.top..encoder.bottom {
    start = y % layout.width
    encoder.add_row([rle.change(0, if start == 0 { 1 } else { 0 })], max(start, 1), 1)
  }

  encoder.finish()
}

test "a picture of one pixel, of several slabs or of several sections reads back" {
  (width, height) = each((1, 1), (1000, 700), (slab_bytes / 2, 257))
  var expected = List.filled((width + 1) * height, u8(0))
  layout = Layout { width, height, palette: [colors.rgb(1, 2, 3), colors.rgb(4, 5, 6)] }
  file = write(
    layout,
    number => striped_section(layout, number),
    List<u8>(),
    (edit all, bytes) => all.extend(bytes),
  )
  for y in 0..height {
    stripe(y, edit expected[y * (width + 1) + 1..(y + 1) * (width + 1)])
  }

  chunks = chunks_of(file)
  expect chunks.keys() == ["IHDR", "PLTE", "IDAT", "IEND"]
  [header, palette, pixels, _] = chunks.values() else panic("there are four kinds")
  expect header == concat([u32(width).be_bytes(), u32(height).be_bytes(), [8, 3, 0, 0, 0]])
  expect palette == [1, 2, 3, 4, 5, 6]
  expect_zlib(pixels, expected)
}
