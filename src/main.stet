// The command: it reads the files that it's given, plans the map and saves the picture.
import cli
import cores
import file_changes
import io
import parallel
import printf
import system
import ./allotment { PeoplePerDot }
import ./atlas { Atlas }
import ./collection
import ./counts { Counts }
import ./dot_map { DotMap }
import ./insets { Mistake, Request }
import ./legend
import ./names { Names }
import ./order
import ./page { Page }
import ./paint
import ./palette
import ./png
import ./projection { MapSize }
import ./ranking { Ranking }
import ./roster { Roster }
import ./shapes { Batch }
import ./sieve { Sieve }
import ./squares { DotSize }

// Draws a map on which each dot stands for the same number of residents.
data Options {
  districts: cli.File,  // the outlines, as GeoJSON
  counts: cli.File,  // a CSV with a column of districts, and then one for each group
  out: cli.File,  // where to save the map, as a PNG
  lakes: List<cli.File>,  // water to keep dots off, as GeoJSON
  parks: List<cli.File>,  // land to keep dots off, as GeoJSON
  people_per_dot: PeoplePerDot = 100,  // raised if a district lacks room
  size: MapSize = 2000,  // the districts' longer side, in pixels
  dot_size: DotSize = 1,  // the side of each dot's square, in pixels
  planar: Bool,  // the coordinates are already projected, and aren't degrees
  inset: List<Text>,  // enlarge a box's districts, as NAME=WEST,SOUTH,EAST,NORTH[,SIZE]
  color: List<Text>,  // a group's color, as in Renters=gold
  no_borders: Bool,  // don't outline the districts
  omit_landless: Bool,  // leave out districts that have residents and no usable pixel
  table: Bool,  // print each district's dots as CSV, in place of the legend
}

Options is cli.Cli {
  districts as "DISTRICTS",
  counts as "COUNTS",
  out as "-o --out",
  color as "--color CHOICE",
  inset as "--inset BOX"
}

// The ways that a run can fail. Each one holds the message for the user.
type Failure = bad_input(Text) | cannot_start(Text) | cannot_write(Text)

fn bad_input(file: cli.File, problem: Str) -> Failure { :bad_input("{file.text()}: {problem}") }

fn bad_inset(mistake: Mistake) -> Failure { :cannot_start("{mistake}") }

fn read_counts(file: cli.File) -> Counts {
  bytes = io.read(file.path()) catch e { fail Failure.cannot_start("{e}") }
  text = bytes.utf8() else fail bad_input(file, "{collection.NotText {}}")
  counts.read(text) catch e { fail bad_input(file, "{e}") }
}

fn warn(message: Str) { Log.line("dotmap: warning: {system.unquoted_line(message)}") }

fn refuse_to_overwrite_input(options: Options) {
  // The output is looked at first, so that a failure below is an input's.
  _ = io.stat(options.out.path()) catch e { fail Failure.cannot_write("{e}") }
  for input in options.lakes + options.parks + [options.districts, options.counts] {
    is_same = io.is_same_file(input.path(), options.out.path()) catch e {
      fail Failure.cannot_start("{e}")
    }

    if is_same {
      fail Failure.cannot_start("--out would overwrite the input {input.text()}")
    }
  }
}

fn read_features(file: cli.File, property: Text?) -> (List<Batch>, List<Names>) {
  parts = collection.read(file.path(), property) catch e {
    fail if e is io.Error(_) { Failure.cannot_start("{e}") } else { bad_input(file, "{e}") }
  }

  var batches = List<Batch>(), named = List<Names>()
  for part in take parts {
    batches.push(take part.shapes)
    named.push(take part.names)
  }

  (batches, named)
}

// Returns the district that each name belongs to. A gap on either side would draw a map that's
// missing people, with nothing to show it.
fn match_names(options: Options, take named: List<Names>, table: Counts) -> List<List<u32>> {
  nobody = u32(table.size())
  owners = parallel.map(named, part => {
    var next: Size = 0
    List.filled_by(part.size(), at => {
      district = table.find(part.at(at), next) else return nobody
      next = district + 1
      u32(district)
    })
  })

  var is_named = List.filled(table.size() + 1, false)
  for districts in owners {
    for district in districts { is_named[district] = true }
  }

  if is_named[..nobody].find(false) is some(district) {
    fail bad_input(options.districts, "district \"{table.name(district)}\" has no outline")
  }

  for part, districts in owners {
    at = districts.find(nobody) else continue
    fail bad_input(options.counts, "district \"{named[part].at(at).utf8_lossy()}\" has no row")
  }

  owners
}

fn add_masks(files: [cli.File], mask: atlas.Mask, edit placed: Atlas) {
  for file in files {
    (batches, _) = read_features(file, none)
    is_on_map = placed.add_mask(batches, mask) catch e { fail bad_input(file, "{e}") }

    // That usually means that it's in other coordinates than the districts.
    if not is_on_map { warn("{file.text()}: none of it is on the map") }
  }
}

fn read_outlines(options: Options, table: Counts) -> Atlas {
  (batches, named) = read_features(options.districts, table.property)
  owners = match_names(options, named, table)
  units: projection.Units = if options.planar { :planar } else { :degrees }
  Atlas(batches, owners, table.size(), units, options.size) catch e {
    fail bad_input(options.districts, "{e}")
  }
}

fn add_insets(requests: [Request], districts: Size, edit placed: Atlas) -> (Roster, Page) {
  roster = Roster(districts, requests.map(request => placed.add_inset(request)))
  for at, inset in roster.insets {
    if roster.rows_at_home(at + 1).is_empty() {
      fail Mistake { inset: inset.name, problem: :no_dots }
    }
  }

  layout = Page(placed.frame(), roster.insets)
  (roster, layout)
}

fn refuse_landless(map: DotMap) {
  landless = map.landless else return
  (who, name) = (legend.landless_text(landless), map.counts.name(landless.first))
  size = map.roster.inset_name(landless.first).map(inset => "size for inset {inset}") else "--size"
  advice = "try a larger {size}, or --omit-landless"
  fail Failure.bad_input("no usable pixel for {who}, starting with \"{name}\": {advice}")
}

fn warn_of_total(file: cli.File, table: Counts) {
  group = table.find_total() else return
  problem = "looks like a total of the others, so everyone may be drawn twice"
  warn("{file.text()}: group \"{table.groups[group]}\" {problem}")
}

fn legend_text(map: DotMap) -> Text {
  legend.lines(map).map(line => "{printf.replace_control_chars(line.text)}\n").join("")
}

const bytes_between_syncs = 4 << 20

// Syncing as it goes, while other cores paint, leaves little for the save's own sync to wait for.
fn add_and_sync(edit writer: file_changes.Writer, bytes: [u8]) {
  writer.add(bytes)
  if writer.position() % bytes_between_syncs < bytes.size { writer.sync() }
}

fn save(picture: paint.Picture, path: Path) {
  // A Writer can't be /dev/null. This accepts that, and refuses anything else that isn't a file.
  if io.stat(path) is some(stat) and stat.kind is not :file {
    return io.save_with(path, _ => {})
  }

  file_changes.save_by_writer(path, (edit out) => {
    out = png.write(
      picture.layout,
      number => picture.section(number),
      out.take(),
      (edit writer, bytes) => add_and_sync(edit writer, bytes),
    )
  })
}

// They save a large map about a twentieth of its time, and would only cost a small one memory.
const min_size_for_huge_pages = 16_000

fn run(options: Options) {
  // A map that leaves anyone out is drawn only if the user asked for that.
  claim before paint.Picture.new(drawn, _, _) { options.omit_landless or drawn.landless is none }

  requests = insets.read_requests(options.inset, options.size) catch e { fail bad_inset(e) }
  refuse_to_overwrite_input(options)
  if options.size >= min_size_for_huge_pages { cores.use_huge_pages() }
  table = read_counts(options.counts)
  colors = palette.choose(table.groups, options.color) catch e {
    fail Failure.cannot_start("--color: {e}")
  }

  // The insets are settled before the masks are read, so that no warning comes with their errors.
  var placed = read_outlines(options, table)
  (roster, layout) = add_insets(requests, table.size(), edit placed) catch e {
    fail if e is Mistake(mistake) {
      bad_inset(mistake)
    } else {
      bad_input(options.districts, "{e}")
    }
  }

  add_masks(options.lakes, :lake, edit placed)
  add_masks(options.parks, :park, edit placed)
  by_place = order.by_place(placed.corners(), table)
  map = dot_map.plan(
    placed.survey(),
    roster,
    by_place,
    table,
    options.people_per_dot,
    Sieve(Ranking()),
  )
  if not options.omit_landless { refuse_landless(map) }

  style = paint.Style {
    palette: colors,
    has_borders: not options.no_borders,
    dot_size: options.dot_size,
  }

  picture = paint.Picture(map, layout, style)
  save(picture, options.out.path()) catch e { fail Failure.cannot_write("{e}") }
  warn_of_total(options.counts, map.counts)

  report = if options.table { map.allotment_table() } else { legend_text(map) }
  io.write_stdout(report) catch e { fail Failure.cannot_write("{e}") }
}

// Prints the message on standard error, with any control characters escaped, and returns the code.
fn report_error(exit_code: u8, message: Str) -> u8 {
  io.report(exit_code, "dotmap: {system.unquoted_line(message)}")
}

fn main() -> u8 {
  options = cli.read<Options>("dotmap") catch e { return cli.report(e) }
  run(options) catch failure {
    return match failure {
      :bad_input(message) => report_error(1, message)
      :cannot_start(message) => report_error(2, message)
      :cannot_write(message) => report_error(3, message)
    }
  }

  0
}
