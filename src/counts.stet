// Reads the table of residents. Its first column names the districts, and each other is a group.
import csv
import ./allotment { People, max_people }

// The map's palette has 256 colors, and some are for the backdrop.
pub const max_groups = 250

pub type Residents = List<People> where it.sum() <= max_people

// `property` is the first column's heading, which says where an outline has its district's name.
pub data Counts { property: Text, groups: List<Text>, districts: Map<Text, Residents> }

pub fn Counts.size(self) -> Size { @districts.size }
pub fn Counts.name(self, district: Size) -> Str { @districts.key_at(district) }
pub fn Counts.residents(self, district: Size) -> Residents { @districts.value_at(district) }
pub fn Counts.population(self, district: Size) -> People { @districts.value_at(district).sum() }

pub type Problem =
  | no_groups
  | too_many_groups
  | repeated_group(Text)
  | repeated_district(line: Size, name: Text)
  | bad_count(line: Size, cell: Text)
  | too_many_people(line: Size)

Problem is Shown {
  fn text(self) -> Text {
    match self {
      :no_groups => "the header needs a column for the districts, and then one for each group"
      :too_many_groups => "a map has colors for at most {max_groups} groups"
      :repeated_group(name) => "there are two columns for the group \"{name}\""
      :repeated_district(line, name) => "line {line}: district \"{name}\" already has a row"
      :bad_count(line, cell) => "line {line}: \"{cell}\" isn't a number of people"
      :too_many_people(line) => "line {line}: the counts add up to over {max_people.with_commas()}"
    }
  }
}

pub fn read(text: Str) -> Counts {
  var reader = csv.named_reader(text, ',')
  if reader.names.size < 2 { fail Problem.no_groups }
  if reader.names.size - 1 > max_groups { fail Problem.too_many_groups }

  var counts = Counts { property: reader.names[0].trim(), groups: [], districts: Map() }
  for heading in reader.names[1..] {
    if counts.groups.has(heading.trim()) { fail Problem.repeated_group(heading.trim()) }
    counts.groups.push(heading.trim())
  }

  var total = 0
  while reader.next() {
    name = reader.row[0].trim()
    if counts.districts.has(name) { fail Problem.repeated_district(reader.line, name) }
    residents =
      reader.row[1..].map(cell => read_people(cell) else fail Problem.bad_count(reader.line, cell))
    total += residents.sum()
    if total > max_people { fail Problem.too_many_people(reader.line) }
    counts.districts[name] = residents
  }

  counts
}

fn read_people(cell: Str) -> People? { People.of(try cell.trim().parse_digits(10)) }
