// Reads the table of residents. Its first column names the districts, and each other is a group.
import csv
import parallel
import ./allotment { People, max_people }
import ./digits
import ./names { Index, Names }
import ./packed { Numbers }

// The map's palette has 256 colors, and some are for the backdrop.
pub const max_groups = 250

// `property` is the first column's heading, which says where an outline has its district's name.
// The districts are numbered in the order of their rows, and `cells` has each one's counts in turn.
pub type Counts {
  pub readonly property: Text,
  pub readonly groups: List<Text>,
  districts: Names,
  index: Index,
  cells: Numbers,
}
  claim 1 <= @groups.size <= max_groups
  claim @cells.size == @districts.size() * @groups.size
  claim @cells.list().sum() <= max_people

pub fn Counts.size(self) -> Size { @districts.size() }
pub fn Counts.name(self, district: Size) -> Text { @districts.at(district).utf8_lossy() }

// Compares code points, which UTF-8's bytes are in the order of.
pub fn Counts.is_named_before(self, a: Size, b: Size) -> Bool {
  @districts.at(a) < @districts.at(b)
}

// It's faster if the answer is `guess`.
pub fn Counts.find(self, name: [u8], guess: Size = 0) -> Size? {
  if guess < @size() and @districts.at(guess) == name { return guess }
  @index.find(@districts, name)
}

pub spec fn Counts.row(self, district: Size) -> [Int] {
  require district < @size()
  claim result.sum() <= max_people

  @cells.list().chunk(district, @groups.size)
}

pub inline fn Counts.residents(self, district: Size) -> List<People> {
  require district < @size()
  claim never panics
  claim result.size == @groups.size and result == @row(district)
  claim result.sum() <= max_people

  List.filled_by(@groups.size, group => People(@cells.at(district * @groups.size + group)))
}

pub inline fn Counts.population(self, district: Size) -> People {
  require district < @size()
  claim never panics
  claim result == @row(district).sum()

  var people = 0
  for group in 0..@groups.size {
    invariant people == @row(district)[..group].sum()

    people += @cells.at(district * @groups.size + group)
  }

  people
}

// Of two groups, each would be the other's total whenever they're equal.
spec fn Counts.is_total(self, group: Int) -> Bool {
  @groups.size >= 3
    and (any district in 0..@size() { (@row(district).get(group) else 0) > 0 })
    and every district in 0..@size() {
      people = @row(district).get(group) else 0
      people == @row(district).sum() - people
    }
}

// Returns the first group that has some people, and in every row is the sum of the others.
pub fn Counts.find_total(self) -> Size? {
  claim every group in 0..(result else @groups.size) { not @is_total(group) }
  claim if result is some(group) { @is_total(group) }

  if @groups.size < 3 { return none }

  // Empty rows rule no group out, so they're passed over just once.
  var first: Size = 0
  while first < @size() and @population(first) == 0 { first += 1 }
  if first == @size() { return none }
  for group in 0..@groups.size {
    if @is_half_of_rows(group, first) { return group }
  }

  none
}

fn Counts.is_half_of_rows(self, group: Size, first: Size) -> Bool {
  for district in first..@size() {
    if 2 * @cells.at(district * @groups.size + group) != @population(district) { return false }
  }

  true
}

pub type Problem =
  | no_groups
  | too_many_groups
  | repeated_group(Text)
  | repeated_district(line: Size, name: Text)
  | bad_count(line: Size, cell: Text)
  | too_many_people(line: Size)

Problem is Shown {
  fn text(self) -> Text {
    match self {
      :no_groups => "the header needs a column for the districts, and then one for each group"
      :too_many_groups => "a map has colors for at most {max_groups} groups"
      :repeated_group(name) => "there are two columns for the group \"{name}\""
      :repeated_district(line, name) => "line {line}: district \"{name}\" already has a row"
      :bad_count(line, cell) => "line {line}: \"{cell}\" isn't a number of people"
      :too_many_people(line) => "line {line}: the counts add up to over {max_people.with_commas()}"
    }
  }
}

pub fn read(text: Str) -> Counts { read_simple(text) else read_any(text) }

// Returns the first column's heading and the groups.
fn read_header(reader: csv.Reader) -> (Text, List<Text>) {
  claim if succeeds {
    1 <= result.1.size <= max_groups and result.1.size == reader.names.size - 1
  }

  if reader.names.size < 2 { fail Problem.no_groups }
  if reader.names.size - 1 > max_groups { fail Problem.too_many_groups }

  var groups = List<Text>()
  for heading in reader.names[1..] {
    if groups.has(heading.trim()) { fail Problem.repeated_group(heading.trim()) }
    groups.push(heading.trim())
  }

  (reader.names[0].trim(), groups)
}

// Reads any CSV, or says what's wrong with it.
fn read_any(text: Str) -> Counts {
  var reader = csv.named_reader(text, ',')
  (property, groups) = read_header(reader)
  var seen = Set<Text>(), districts = Names(), cells = Numbers(), total = 0
  while reader.next() {
    invariant reader.names.size == groups.size + 1 and cells.size == districts.size() * groups.size
    invariant cells.list().sum() == total <= max_people

    name = reader.row[0].trim()
    if seen.has(name) { fail Problem.repeated_district(reader.line, name) }
    seen.add(name)
    districts.push(name)
    for group, cell in reader.row[1..] {
      invariant cells.size == (districts.size() - 1) * groups.size + group
      invariant cells.list().sum() == total

      people = read_people(cell) else fail Problem.bad_count(reader.line, cell)
      cells.push(people)
      total += people
    }

    if total > max_people { fail Problem.too_many_people(reader.line) }
  }

  index = Index.of(districts) else panic("no name was seen twice")
  Counts { property, groups, districts, index, cells: packed.joined([cells]) }
}

fn read_people(cell: Str) -> People? { People.of(try cell.trim().parse_digits(10)) }

// Reads the usual table on all cores, in pieces of about `piece_size` bytes. Each of its rows is
// one line, whose counts are bare digits. Returns none for any other table, or one with a mistake.
fn read_simple(text: Str, piece_size: Size = 1 << 17) -> Counts? {
  (header, some(body)) = text.cut('\n') else return none
  (property, groups) = read_header(csv.named_reader("{header}\n", ',')) catch _ { return none }

  var pieces = List<[u8]>(), rest = body.bytes
  while not rest.is_empty() {
    least = min(piece_size, rest.size)
    end = min(least + rest[least..].find_or_end('\n') + 1, rest.size)
    pieces.push(rest[..end])
    rest = rest[end..]
  }

  var name_parts = List<Names>(), cell_parts = List<Numbers>(), total = 0
  parsed = parallel.map(pieces, piece => read_simple_rows(piece, groups.size))
  for part in take parsed {
    invariant cell_parts.flat_map(cells => cells.list()).size
      == name_parts.sum(each => each.size()) * groups.size
    invariant cell_parts.flat_map(cells => cells.list()).sum() == total <= max_people

    Rows { districts, cells, total: people } = try part
    total += people
    if total > max_people { return none }
    name_parts.push(districts)
    cell_parts.push(cells)
  }

  districts = names.joined(name_parts)
  index = try Index.of(districts)
  Counts { property, groups, districts, index, cells: packed.joined(cell_parts) }
}

type Rows { districts: Names, cells: Numbers, total: Int }
  claim @cells.list().sum() == @total

const after_bare_name = ascii_set(",\"\r\n")
const after_quoted_name = ascii_set("\"\r\n")

simd fn read_simple_rows(text: [u8], group_count: Size) -> Rows? {
  claim if result is some(rows) { rows.cells.size == rows.districts.size() * group_count }

  var districts = Names(), cells = Numbers(), total = 0, at: Size = 0
  while at < text.size {
    if text[at] == '"' {
      end = at + 1 + try text[at + 1..].find_in(after_quoted_name)
      if text[end] != '"' { return none }
      districts.push(text[at + 1..end].trim())
      at = end + 1
    } else {
      end = at + try text[at..].find_in(after_bare_name)
      districts.push(text[at..end].trim())
      at = end
    }

    for group in 0..group_count {
      invariant cells.size == (districts.size() - 1) * group_count + group
      invariant cells.list().sum() == total

      if text.get(at) != ',' { return none }
      (people, length) = digits.leading(digits.word_at(text, at + 1))
      total += people
      if length == 0 or total > max_people { return none }
      cells.push(people)
      at += 1 + length
    }

    if text[at..].starts_with("\r\n") { at += 1 }
    if at < text.size and text[at] != '\n' { return none }
    at += 1
  }

  Rows { districts, cells, total }
}
