// Lakes and parks.
import server/scenarios { CommandResult, read_file_bytes, run_command, write_file }
import ../inputs { geometry_collection, named_shapes, polygon }
import ../main { draw, failed, metro_area, metro_rows, printed, run_on, west_and, with_tool }

test "every file of lakes and of parks counts, as if each kind were in one file" with scenarios {
  with_tool(() => {
    for x in [1, 3, 5, 12, 14, 16] { write_file("at-{x}", polygon("{x},0,{x + 1},10")) }
    write_file("lakes", geometry_collection("1,0,2,10 12,0,13,10 14,0,15,10"))
    write_file("parks", geometry_collection("3,0,4,10 5,0,6,10 16,0,17,10"))

    apart = "--parks at-3 --lakes at-1 --lakes at-12 --parks at-5 --lakes at-14 --parks at-16"
    expect run_command("{draw} {apart} --table").stdout.lines()[1..]
      == ["East,3040,70,100,10,20", "West,460,70,100,5,0"]
    from_six_files = read_file_bytes("map.png") else panic("the map was saved")
    expect run_command("{draw} --lakes lakes --parks parks").exit_code == 0
    expect read_file_bytes("map.png") == from_six_files
  })
}

test "masks may overlap or leave the map, and the land that's left can be filled" with scenarios {
  with_tool(() => {
    districts = "A=0,0,8,8 B=8,0,16,8"
    table = "name,X,Y\nA,31,1\nB,56,0\n"
    write_file("pond", polygon("0,0,2,8"))
    write_file("park", polygon("1,0,4,8"))
    write_file("sea", named_shapes("=15,-5,30,20"))
    write_file("far", polygon("900,0,910,8"))
    options = "--size 16 --lakes pond --parks park --lakes sea --parks far --people-per-dot 1"
    expect run_on(districts, table, options) == CommandResult {
      stdout: "1 dot = 1 person\nX: 87 people, 87 dots\nY: 1 person, 1 dot\n",
      stderr: "dotmap: warning: far: none of it is on the map\n",
    }
  })
}

test "a later mask file is checked as the first is" with scenarios {
  option = each("--lakes", "--parks")
  with_tool(() => {
    first = "{draw} {option} most-of-east"
    expect run_command("{first} {option} elsewhere").stderr
      == "dotmap: warning: elsewhere: none of it is on the map\n"
    expect run_command("{first} {option} counts").exit_code == 1
    expect run_command("districts counts {option} elsewhere {option} rest-of-east -o rest-of-east")
      == failed(2, "--out would overwrite the input rest-of-east")
  })
}

test "a mask that misses the map gets a warning" with scenarios {
  with_tool(() => {
    result = run_command("{draw} --parks elsewhere")
    expect result.exit_code == 0
    expect result.stderr == "dotmap: warning: elsewhere: none of it is on the map\n"
  })
}

test "a mask gets a warning only if it misses the main map and every inset" with scenarios {
  with_tool(() => {
    write_file("on-main", named_shapes("=0,0,1,1"))
    write_file("in-margin", named_shapes("=-0.9,0,-0.8,1"))
    masks = "--lakes on-main --lakes in-margin --parks elsewhere"
    options = "--size 400 --inset All=0,0,16,8,16 --inset C=8,6,10,8 {masks}"
    expect run_on(metro_area, metro_rows, options).stderr
      == "dotmap: warning: elsewhere: none of it is on the map\n"
  })
}

test "on a wide map, a lake at 170 west covers a district that's at 190 east" with scenarios {
  with_tool(() => {
    write_file("districts", west_and("East", "190,0,200,10"))
    write_file("lakes", geometry_collection("0,0,1,10 -170,0,-169,10"))
    result = run_command("districts counts -o map.png --size 200 --lakes lakes --table")
    expect result.stdout.lines()[1..] == ["East,3040,90,100,10,20", "West,460,90,100,5,0"]
  })
}

test "districts are joined at the 180th meridian, where a lake at 190 covers -170" with scenarios {
  with_tool(() => {
    districts = "West=170,-1,180,1 East=-180,-1,-170,1"
    table = "name,X\nWest,2000\nEast,1250\n"
    write_file("lakes", polygon("185,-5,195,5"))
    expect run_on(districts, table, "--size 20 --lakes lakes --table", :degrees) == printed([
      "district,people,usable pixels,people per dot,X dots",
      "West,2000,20,125,16",
      "East,1250,10,125,10",
    ])
  })
}
