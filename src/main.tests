// Runs the real main on a simulated machine. The tests here are of its output and its failures, and
// those in scenes/ use the same helpers, with a file for each other subject.
import tasks
import server/scenarios {
  CommandResult, check_all_or_nothing, main_host, read_file, read_file_bytes, run_command,
  write_file,
}
import ./decoding { chunks_of }
import ./geojson
import ./inputs { feature, feature_collection, multi_polygon, named_shapes, polygon }
import ./projection { Units }

// Two districts, which have a geometry of each kind.
pub fn west_and(name: Str, shape: Str) -> Text {
  feature_collection([feature("West", polygon("0,0,10,10")), feature(name, multi_polygon(shape))])
}

pub const west_and_east = west_and("East", "10,0,20,10")
pub const residents = "name,Owners,Renters\nEast,1000,2040\nWest,460,0\n"

// With these options a unit is a pixel, so each district has 100.
pub const draw = "districts counts -o map.png --planar --size 20"

pub fn with_tool(scene: fn()) {
  scenarios.run(
    main,
    autostart: false,
    files: [
      ("districts", west_and_east),
      ("counts", residents),
      ("most-of-east", polygon("11,0,20,10")),
      ("rest-of-east", polygon("10,0,11,10")),
      ("elsewhere", polygon("[[[900,0],[910,0],[910,10]]]")),
    ],
    scene,
  )
}

pub fn failed(exit_code: u8, message: Str) -> CommandResult {
  CommandResult { exit_code, stderr: "dotmap: {message}\n" }
}

pub fn printed(lines: [Text]) -> CommandResult { CommandResult { stdout: lines.join("\n") + "\n" } }

// Maps other districts than the usual two. They're written as `named_shapes` takes them.
pub fn run_on(
  districts: Str,
  table: Str,
  options: Str = "",
  units: Units = :planar,
) -> CommandResult {
  write_file("districts", named_shapes(districts))
  write_file("counts", table)
  run_command("districts counts -o map.png {options}" + " --planar".repeat(Int(units is :planar)))
}

// At --size 16, each has 16 pixels.
pub const squares_in_a_row = "a=0,0,4,4 b=4,0,8,4 c=8,0,12,4 d=12,0,16,4"

// Maps those squares, with a lake over each one whose letter is in `flooded`.
pub fn run_flooded(flooded: Str, table: Str, options: Str = "") -> CommandResult {
  under_water = squares_in_a_row.words().filter(word => flooded.has(word[0]))
  write_file("lakes", multi_polygon(under_water.map(word => word[2..]).join(" ")))
  run_on(squares_in_a_row, table, "--size 16 --lakes lakes {options}")
}

// The small districts c, d and e suit an inset.
pub const metro_area = "a=0,0,8,8 b=8,0,16,6 c=8,6,10,8 d=10,6,12,8 e=12,6,16,8"
pub const metro_rows = "name,X,Y\na,500,100\nb,300,0\nc,2000,1000\nd,900,600\ne,100,100\n"

pub const advice = "try a larger --size, or --omit-landless"

test "the legend gives the scale, and each group's people and dots" with scenarios {
  with_tool(() => {
    expect run_command(draw) == CommandResult {
      stdout: "1 dot = 100 people\nOwners: 1,460 people, 15 dots\nRenters: 2,040 people, 20 dots\n",
    }
  })
}

test "--table lists each district's room and dots" with scenarios {
  with_tool(() => {
    expect run_command("{draw} --parks most-of-east --table").stdout.lines() == [
      "district,people,usable pixels,people per dot,Owners dots,Renters dots",
      "East,3040,10,304,3,7",
      "West,460,100,304,2,0",
    ]
  })
}

test "--color sets a group's color in the PNG" with scenarios {
  with_tool(() => {
    expect run_command("{draw} --color Renters=gold").exit_code == 0
    chunks = chunks_of(read_file_bytes("map.png") else panic("the map was saved"))
    expect chunks.get("PLTE") is some(bytes) and bytes.ends_with([255, 215, 0])
    expect run_command("{draw} --color Guests=red")
      == failed(2, `--color: the counts have no group "Guests"`)
  })
}

test "the same input gives the same PNG" with scenarios {
  with_tool(() => {
    expect run_command(draw).exit_code == 0
    first = read_file_bytes("map.png") else panic("the map was saved")
    expect chunks_of(first).has("IEND")
    expect run_command(draw).exit_code == 0 and read_file_bytes("map.png") == first
    expect run_command("{draw} --no-borders").exit_code == 0 and read_file_bytes("map.png") != first
  })
}

test "one color for two groups, a blank count or an input as --out saves nothing" with scenarios {
  (last_cell, options, exit_code, message): (Text, Text, u8, Text) = each(
    (
      "0",
      "-o map.png --color Owners=gold --color 'Renters=#ffd700'",
      2,
      `--color: the color of "Owners" is also used for something else`,
    ),
    ("", "-o map.png", 1, `counts: line 3: "" isn't a number of people`),
    ("0", "-o counts", 2, "--out would overwrite the input counts"),
  )

  with_tool(() => {
    table = "name,Owners,Renters\nA,100,200\nB,300,{last_cell}\n"
    write_file("districts", named_shapes("A=0,0,8,8 B=8,0,16,8"))
    write_file("counts", table)
    expect run_command("districts counts --planar --size 16 {options}")
      == failed(exit_code, message)
    expect read_file_bytes("map.png") is none and read_file("counts") == table
  })
}

test "each other failure has its message and exit code" with scenarios {
  with_tool(() => {
    expect run_command("{draw} --lakes x") == failed(2, `"x": no such file or folder`)
    expect run_command("{draw} --people-per-dot 0").exit_code == 2
    expect run_command("districts counts -o ./counts")
      == failed(2, "--out would overwrite the input counts")
    expect read_file("counts") == residents
    expect run_command("districts counts --size 20 -o no/map.png").exit_code == 3
    write_file("counts", "name,All\nEast,many\n")
    expect run_command(draw) == failed(1, `counts: line 2: "many" isn't a number of people`)
  })
}

test "a name in an error or a warning can't add a line or hide what follows" with scenarios {
  with_tool(() => {
    write_file("districts", west_and(`E\n\u001b[8m`, "10,0,20,10"))
    write_file("counts", residents.replace("East", "\"E\n\u{1b}[8m\""))
    expect run_command("{draw} --lakes most-of-east --parks rest-of-east") == failed(
      1,
      `no usable pixel for 3,040 people in 1 district, starting with "E\x0a\x1b[8m": ` + advice,
    )

    write_file("far\u{1b}", polygon("900,0,901,10"))
    expect run_command("{draw} --lakes far\u{1b}").stderr.lines()
      == [`dotmap: warning: far\x1b: none of it is on the map`]
  })
}

test "whichever file is out of reach, it's named, and only the output gives 3" with scenarios {
  name = each("districts", "counts", "most-of-east", "rest-of-east", "map.png")
  with_tool(() => {
    main_host().edit_disk(disk => { disk.denied = [name] })
    expect run_command("{draw} --lakes most-of-east --parks rest-of-east")
      == failed(if name == "map.png" { 3 } else { 2 }, "\"{name}\": access is denied")
  })
}

test "whatever fails, there's the old map or the whole new one" with scenarios {
  set_time_limit(120s)
  with_tool(() => {
    write_file("map.png", "the old map")
    check_all_or_nothing(draw)
  })
}

fn damaged(text: Str, position: u16, new_byte: u8?) -> Text {
  var bytes = copy text.bytes
  index = Int(position) % bytes.size
  if new_byte is some(byte) { bytes[index] = byte } else { bytes.truncate(index) }
  bytes.utf8_lossy()
}

test "damaged input doesn't crash or hang the program" (position: u16, new_byte: u8?) {
  _ = tasks.isolated(limits: tasks.Limits { cpu: :total(1s), memory: 1 << 28 }, () => {
    _ = counts.read(damaged(residents, position, new_byte)) catch _ {}
    named = geojson.read_districts(damaged(west_and_east, position, new_byte), "name") catch _ {
      return 0
    }

    var batch = Batch()
    for shape in named.values().flatten() { batch.add_loose(0, shape) }
    placed = Atlas([batch], [[0]], 1, :degrees, 20) catch _ { return 0 }
    placed.survey()[0].strips.size
  })
}
