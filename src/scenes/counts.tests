// Matching the counts' names to the outlines, and the warning about a column of totals.
import random
import server/scenarios { read_file_bytes, run_command, write_file }
import ../inputs { feature_collection, polygon }
import ../main { draw, failed, printed, residents, run_flooded, run_on, with_tool }

test "outlines and counts have to name the same districts" with scenarios {
  with_tool(() => {
    write_file("counts", residents + "North,1,1\n")
    expect run_command(draw) == failed(1, `districts: district "North" has no outline`)
    write_file("counts", "name,All\nEast,5\n")
    expect run_command(draw) == failed(1, `counts: district "West" has no row`)
    write_file("counts", "GEOID,All\nEast,5\n")
    expect run_command(draw) == failed(1, `districts: "features[0].properties.GEOID": is needed`)
    expect read_file_bytes("map.png") is none
  })
}

test "a spreadsheet's names match the features' own ids, and 007 isn't 7" with scenarios {
  with_tool(() => {
    ids: List<Text> = [`"007"`, "7", `"North"`, `"Doña Ana, NM"`]
    features = List.filled_by(4, at => {
      geometry = polygon("{4 * at},0,{4 * at + 4},4")
      `{"type":"Feature","id":` + ids[at] + `,"properties":{},"geometry":` + geometry + "}"
    })

    write_file("districts", feature_collection(features))
    rows = "7,200,0\r\n 007 ,100,100\r\nNorth,0,300\r\n\"Doña Ana, NM\",400,100\r\n"
    write_file("counts", "\u{feff}id,\"Owners, all\", Renters\r\n{rows}")
    expect run_command("districts counts -o map.png --planar --size 16 --table") == printed([
      `district,people,usable pixels,people per dot,"Owners, all dots",Renters dots`,
      "7,200,16,100,2,0",
      "007,200,16,100,1,1",
      "North,300,16,100,0,3",
      `"Doña Ana, NM",500,16,100,4,1`,
    ])
  })
}

fn total_warning(group: Str) -> Text {
  "dotmap: warning: counts: group \"{group}\" looks like a total of the others, "
    + "so everyone may be drawn twice\n"
}

test "a column of totals gets a warning, and is still drawn" with scenarios {
  with_tool(() => {
    table = "name,Total,M,F\nA,1000,400,600\nB,300,200,100\n"
    result = run_on("A=0,0,1,1 B=1,0,2,1", table, "--size 64")
    expect result.exit_code == 0 and result.stderr == total_warning("Total")
    expect result.stdout.lines() == [
      "1 dot = 100 people",
      "Total: 1,300 people, 13 dots",
      "M: 600 people, 6 dots",
      "F: 700 people, 7 dots",
    ]
  })
}

// Most rows have one column that's the sum of the others. Small counts make many ties and zeros.
fn nearly_totaled(edit rng: random.Rng, groups: Size) -> List<List<Int>> {
  (total, most) = (rng.below(groups), [1, 2, 500][rng.below(3)])
  List.filled_by(4, _ => {
    var row = List.filled_by(groups, _ => rng.below(2) * rng.below(most))
    if rng.below(8) > 0 { row[total] = row.sum() - row[total] }
    row
  })
}

test "just the first group that's a total of two or more others gets a warning" with scenarios {
  set_time_limit(120s)
  with_tool(() => {
    var warned = 0
    for seed in 0..100 {
      var rng = random.new(seed)
      groups = List.filled_by(seed % 5 + 1, group => group)
      rows = nearly_totaled(edit rng, groups.size)
      total = groups.first_where(group => {
        groups.size >= 3
          and rows.any(row => row[group] > 0)
          and rows.all(row => row[group] == row[..group].sum() + row[group + 1..].sum())
      })

      var table = "name" + groups.map(group => ",g{group}").join("")
      for at, row in rows {
        table.add("\n" + "abcd"[at..at + 1] + row.map(n => ",{n}").join(""))
      }

      // Even the row of an omitted district counts.
      result = run_flooded("c", table, "--omit-landless" + " --table".repeat(seed % 2))
      expect result.exit_code == 0
      expect result.stderr == (total.map(group => total_warning("g{group}")) else "")
      warned += Int(total is not none)
    }

    expect 15 < warned < 50  // Both kinds of table were tried.
  })
}
