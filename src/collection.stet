// Reads a GeoJSON file on all cores, without ever holding the whole of its text.
//
// Each core takes a piece of a FeatureCollection, and guesses where its first feature starts. A
// guess is only trusted if the piece before ends at that very place. Otherwise the piece is read
// again from there. Only a file of another kind, or with a mistake, goes whole to geojson.stet.
import cores
import io
import ./features { Features, Reader }
import ./geojson
import ./json_cursor { Cursor, Layout, Unusual }

pub data NotText {}

NotText is Shown {
  fn text(self) -> Text { "it isn't UTF-8 text" }
}

// A piece is read through a window, which is small enough to stay in a core's cache.
data Sizes { piece: Size = 1 << 20, window: Size = 1 << 18 }

// `property` is the one that names a district, or none for a mask.
pub fn read(path: Path, property: Text?) -> List<Features> {
  file = io.open(path)
  stat = file.stat()
  is_large = stat.kind is :file and stat.size > Sizes {}.piece
  if is_large {
    found = file.fail_if_changed(() => {
      read_pieces(stat.size, property, Sizes {}, (at, edit into) => file.read_at(at, edit into))
    }) catch io.Error { reason: :changed, .. } {
      none
    }

    if take found is some(parts) { return parts }
  }

  bytes = file.read_all()
  found = if is_large { none } else { read_in_memory(bytes, property, Sizes {}) }
  found else [read_any(bytes, property)]
}

fn read_in_memory(bytes: [u8], property: Text?, sizes: Sizes) -> List<Features>? {
  read_pieces(bytes.size, property, sizes, (at, edit into) => {
    part = bytes[at..].first_items(into.size)
    into[..part.size].copy_from(part)
    part.size
  })
}

fn read_any(bytes: [u8], property: Text?) -> Features {
  if bytes.utf8() is none { fail NotText {} }
  var found = Features {}
  found.add_plainly(bytes, property)
  found
}

// `read_at` fills a buffer from a place in the text, and returns how much it read.
fn read_pieces<E: Copy>(
  size: Size,
  property: Text?,
  sizes: Sizes,
  read_at: concurrent fn(Size, edit [u8]) -> Int fails E,
) -> List<Features>? {
  var envelope = try read_opening(sizes.window, read_at)
  start = envelope.size
  ranges = List.filled_by((size - start).ceil_div(sizes.piece), number => {
    Range { from: start + number * sizes.piece, to: min(start + (number + 1) * sizes.piece, size) }
  })

  // With `cores.map` here, every loop in the program would test whether it has to yield.
  guesses = cores.fold(
    ranges,
    :in_order,
    List<Piece?>(),
    range => read_piece(range, :guessed, property, sizes.window, read_at),
    (edit all, take guess) => all.push(guess),
  )

  var parts = List<Features>(), ending = Ending.next(start)
  for number, guess in take guesses {
    :next(from) = ending else break
    range = Range { from, to: ranges[number].to }
    if range.from >= range.to { continue }
    checked = if guess?.first == from {
      guess
    } else {
      read_piece(range, :known, property, sizes.window, read_at)
    }

    Piece { features: found, ending: piece_ending, .. } = try checked
    parts.push(found)
    ending = piece_ending
  }

  :closed(end) = ending else return none
  envelope.grow_by(size - end, 0)
  envelope.truncate(start + read_at(end, edit envelope[start..]))
  if geojson.is_collection(envelope) { parts } else { none }
}

// Returns the text before the first item of its "features".
fn read_opening<E>(window: Size, read_at: fn(Size, edit [u8]) -> Int fails E) -> List<u8>? {
  var buffer = List.filled(window, u8(0))
  loop {
    size = read_at(0, edit buffer)
    match first_feature(buffer[..size], is_partial: size == buffer.size) {
      :at(start) => return copy buffer[..start]
      :further_on => buffer.grow_by(size, 0)
      :nowhere => return none
    }
  }
}

type Search = at(Size) | further_on | nowhere

// RFC 7946 keeps these out of a FeatureCollection, so a file that has one isn't searched to its
// end.
const other_kinds_members = ["coordinates", "geometries", "geometry"]

fn first_feature(opening: [u8], is_partial: Bool) -> Search {
  var outer = Cursor(opening, is_partial), layout = Layout()
  var start: Size? = none, is_other_kind = false
  if opening.starts_with("\u{feff}") { outer.at = 3 }

  // The search always ends by failing, whether or not it has found them.
  outer.each_member(edit layout, (edit cursor, key) => {
    if other_kinds_members.any(name => key == name.bytes) { is_other_kind = true }
    if key != "features".bytes { return cursor.skip_unchecked() }
    if cursor.accept('[') and cursor.peek() == '{' { start = cursor.at }
    fail Unusual {}
  }) catch _ {}

  if start is some(at) { return :at(at) }
  if outer.may_lack_text() and not is_other_kind { :further_on } else { :nowhere }
}

// A piece has the features that start in its range.
data Range { from: Size, to: Size }
data Piece { first: Size, features: Features, ending: Ending }

// Where the next piece's first feature is, or the bracket that ends them all.
type Ending = next(Size) | closed(Size)

// A `guessed` start is the first brace that reads as a feature, and a `known` one is the range's.
type Start = guessed | known

// Returns none if there's no start, or if something after it can't be read. A guess gives up at an
// unusual feature too: in a damaged file, each piece's search for its end could reach the file's.
fn read_piece<E>(
  range: Range,
  start: Start,
  property: Text?,
  usual_window: Size,
  read_at: fn(Size, edit [u8]) -> Int fails E,
) -> Piece? {
  var reader = Reader(property, range.to - range.from), buffer = List<u8>(), window = usual_window
  var first: Size? = none, at = range.from
  loop {
    // The last feature runs on past the range, but seldom by much.
    (base, wanted) = (at, min(window, max(range.to - at, 0) + window / 16))
    buffer.grow_to(wanted, 0)
    size = read_at(base, edit buffer[..wanted])
    var cursor = Cursor(buffer[..size], is_partial: size == wanted)
    loop {
      if first is none {
        at += cursor.text[at - base..].find_or_end('{')
        if at >= range.to { return none }
      }

      cursor.restart(at - base)
      ending = read_next(edit cursor, edit reader, start, first is none, base, range.to) catch _ {
        if cursor.may_lack_text() { break }
        if start is :known or first is not none or at == base + size { return none }
        at += 1
        continue
      }

      from = first else at
      if ending is some(end) {
        return Piece { first: from, features: reader.finish(), ending: end }
      }

      (first, at) = (from, base + cursor.at)
    }

    if at == base { window *= 2 }
  }
}

// Reads the next feature of a piece, or else returns its ending. The cursor's text is from `base`.
fn read_next(
  edit cursor: Cursor,
  edit reader: Reader,
  start: Start,
  is_first: Bool,
  base: Size,
  to: Size,
) -> Ending? {
  if not is_first {
    if cursor.peek() == ']' { return :closed(base + cursor.at) }
    cursor.pass(',')
    if cursor.peek() == '{' and base + cursor.at >= to { return :next(base + cursor.at) }
  }

  if start is :known { reader.read_any(edit cursor) } else { reader.read(edit cursor) }
  none
}
