// Writes a PNG file with a palette and a byte for each pixel.
//
// The picture is painted and compressed in slabs, on all cores, so it's never in memory at once.
import colors { Color }
import cores
import crc
import ./deflate
import ./rle { Change }

const signature: [u8; 8] = [0x89, 'P', 'N', 'G', '\r', '\n', 0x1a, '\n']

// A *slab* is some whole rows, of up to this many bytes, that have their own Huffman code.
const slab_bytes = 1 << 18

// A section is one core's job.
const max_slabs_per_section = 64
const min_sections = 32

pub data Layout { width: Int, height: Int, palette: List<Color> }
  where 0 < width < slab_bytes, 0 < height < 1 << 31, 1 <= palette.size <= 256

// Each row starts with a 0, which says that it isn't filtered.
fn Layout.slab_height(self) -> Size { slab_bytes / (1 + @width) }

fn Layout.section_height(self) -> Size {
  @slab_height() * min(@height / @slab_height() / min_sections + 1, max_slabs_per_section)
}

// The chunks for some rows of the picture.
pub type Section { bytes: List<u8> = [], checksum: deflate.Checksum = deflate.Checksum {} }

// Makes a section from the rows top..bottom.
pub type Encoder {
  pub readonly top: Size,
  pub readonly bottom: Size,
  width: Size,
  slab: rle.Encoded = rle.Encoded(),
  last_slab: rle.Encoded = rle.Encoded(),
  last: Section = Section {},  // The last slab's chunk.
  compressor: deflate.Compressor = deflate.Compressor(),
  section: Section = Section {},
}

pub fn Encoder.new(layout: Layout, section: Size) -> Encoder {
  top = section * layout.section_height()
  Encoder { top, bottom: min(top + layout.section_height(), layout.height), width: layout.width }
}

// The changes give the row's first `width` indexes into the palette, and any others are `padding`.
pub fn Encoder.add_row(edit self, changes: [Change], width: Size, padding: u8) {
  if @slab.size + 1 + @width > slab_bytes { @end_slab() }
  @slab.add([rle.change(0, 0)], 1)
  @slab.add(changes, width)
  if width < @width { @slab.add([rle.change(0, padding)], @width - width) }
}

fn Encoder.end_slab(edit self) {
  // In the margins and the enlarged legend, most slabs are the same as the last.
  if @slab != @last_slab {
    @last.bytes.clear()
    start = begin_chunk("IDAT", edit @last.bytes)
    @last.checksum = @compressor.compress(@slab, edit @last.bytes)
    end_chunk(start, edit @last.bytes)
  }

  @section.bytes.extend(@last.bytes)
  @section.checksum = @section.checksum.followed_by(@last.checksum)
  swap(edit @slab, edit @last_slab)
  @slab.clear()
}

pub fn Encoder.finish(take self) -> Section {
  @end_slab()
  take @section
}

// `section_at` is given a section's number, and makes it with an Encoder. `add` gives the file's
// next bytes to the sink, while the other cores go on with later sections.
pub fn write<S: Owned, E: Copy>(
  layout: Layout,
  section_at: concurrent fn(Size) -> Section,
  take sink: S,
  add: concurrent fn(edit S, [u8]) fails E,
) -> S {
  add(edit sink, layout.opening())
  numbers = List.filled_by(layout.height.ceil_div(layout.section_height()), number => Size(number))
  var written = cores.fold(
    numbers,
    :in_order,
    (sink, deflate.Checksum {}),
    number => section_at(number),
    (edit so_far, take section) => {
      add(edit so_far.0, section.bytes)
      so_far.1 = so_far.1.followed_by(section.checksum)
    },
  )

  add(edit written.0, closing(written.1))
  take written.0
}

fn Layout.opening(self) -> List<u8> {
  var bytes = copy signature[..]
  add_chunk("IHDR", @header(), edit bytes)
  channels = @palette.flat_map(color => [color.red(), color.green(), color.blue()])
  add_chunk("PLTE", channels, edit bytes)
  add_chunk("IDAT", deflate.header, edit bytes)
  bytes
}

fn closing(checksum: deflate.Checksum) -> List<u8> {
  var bytes = List<u8>()
  add_chunk("IDAT", checksum.trailer(), edit bytes)
  add_chunk("IEND", [], edit bytes)
  bytes
}

fn Layout.header(self) -> List<u8> {
  var bytes = List<u8>()
  bytes.put_be32(u32(@width))
  bytes.put_be32(u32(@height))
  bytes.extend([8, 3, 0, 0, 0])  // Eight bits of a palette's index, with no interlacing.
  bytes
}

fn add_chunk(kind: Str, body: [u8], edit bytes: List<u8>) {
  start = begin_chunk(kind, edit bytes)
  bytes.extend(body)
  end_chunk(start, edit bytes)
}

// Returns where the chunk starts. Its size is filled in when it ends.
fn begin_chunk(kind: Str, edit bytes: List<u8>) -> Size {
  start = bytes.size
  bytes.put_be32(0)
  bytes.extend(kind)
  start
}

fn end_chunk(start: Size, edit bytes: List<u8>) {
  bytes.store_be32(start, u32(bytes.size - start - 8))
  bytes.put_be32(crc.crc32(0, bytes[start + 4..]))
}
