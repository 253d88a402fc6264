// Writes a PNG file with a palette and a byte for each pixel.
//
// The picture is painted and compressed in strips, on all cores, so it's never in memory at once.
import colors { Color }
import crc
import parallel
import ./deflate
import ./rle

const signature: [u8; 8] = [0x89, 'P', 'N', 'G', '\r', '\n', 0x1a, '\n']

// A strip of about this size stays in a core's cache from its painting to its compression.
const strip_bytes = 1 << 18
const strips_at_once = 256

pub data Layout { width: Int, height: Int, palette: List<Color> }
  where 0 < width < strip_bytes, 0 < height < 1 << 31, 1 <= palette.size <= 256

// `paint_row` is given a row's number, and sets each of its pixels to an index into the palette.
pub fn write<E>(layout: Layout, paint_row: pure fn(Size, edit [u8]), add: fn([u8]) fails E) {
  add(signature)
  add(chunk("IHDR", layout.header()))
  add(chunk("PLTE", layout.palette.flat_map(color => [color.red(), color.green(), color.blue()])))
  add(chunk("IDAT", deflate.header))

  stride = 1 + layout.width  // Each row starts with a 0, which says that it isn't filtered.
  strip_height = strip_bytes / stride
  strip_count = layout.height.ceil_div(strip_height)
  var checksum = deflate.Checksum {}
  for first in 0..strip_count by strips_at_once {
    pieces = parallel.filled_by(min(strips_at_once, strip_count - first), strip => {
      top = (first + strip) * strip_height
      height = min(strip_height, layout.height - top)
      var bytes = List.filled(height * stride, u8(0))
      for row in 0..height {
        paint_row(top + row, edit bytes[row * stride + 1..(row + 1) * stride])
      }

      var changes = List<rle.Change>(), encoded = rle.Encoded()
      rle.encode(bytes, edit changes)
      encoded.add(changes, bytes.size)
      deflate.compress(encoded)
    })

    for piece in pieces {
      add(chunk("IDAT", piece.bytes))
      checksum = checksum.followed_by(piece.checksum)
    }
  }

  add(chunk("IDAT", checksum.trailer()))
  add(chunk("IEND", []))
}

fn Layout.header(self) -> List<u8> {
  var bytes = List<u8>()
  bytes.put_be32(u32(@width))
  bytes.put_be32(u32(@height))
  bytes.extend([8, 3, 0, 0, 0])  // Eight bits of a palette's index, with no interlacing.
  bytes
}

fn chunk(kind: Str, body: [u8]) -> List<u8> {
  var bytes = List<u8>()
  bytes.put_be32(u32(body.size))
  bytes.extend(kind)
  bytes.extend(body)
  bytes.put_be32(crc.crc32(0, bytes[4..]))
  bytes
}
