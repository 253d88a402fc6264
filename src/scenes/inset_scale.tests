// How the legend rounds an inset's scale.
import random
import server/scenarios
import ../main { printed, run_on, with_tool }
import ../projection { Units }

test "an inset at exactly 1.95 times the scale says 2.0" with scenarios {
  with_tool(() => {
    options = "--inset A=0,0,1,1,1950 --inset B=1,0,2,1,1949"
    expect run_on("A=0,0,1,1 B=1,0,2,1", "name,X\nA,100\nB,200\n", options) == printed([
      "1 dot = 100 people",
      "X: 300 people, 3 dots",
      "Inset A: 1 dot in 1 district, at 2.0 times the scale.",
      "Inset B: 2 dots in 1 district, at 1.9 times the scale.",
    ])
  })
}

test "a scale that's barely under a half goes down" with scenarios {
  with_tool(() => {
    districts = "A=0,0,1,1 B=1,0,1.949999999999,1"
    result = run_on(districts, "name,X\nA,0\nB,0\n", "--size 16 --inset A=0,0,1,1,16")
    expect result.stdout.ends_with("at 1.9 times the scale.\n")
  })
}

// The inset's district is `part` units of the map's `whole`. A unit is a decimal that no float has,
// and may be far from 0.
test "an inset's scale is the exact one to the nearest tenth, and a half goes up" with scenarios {
  set_time_limit(120s)
  with_tool(() => {
    for seed in 0..90 {
      var rng = random.new(seed)
      (part, unit) = (rng.between(1, 4), [7, 1_100, 300_000][rng.below(3)])
      whole = part + rng.between(1, 4)
      reach = if seed % 3 == 0 { 60_000_000 } else { 10.pow(rng.between(1, 9)) * unit }
      origin = rng.between(-reach, reach)
      [low, next, middle, high] =
        [0, 1, part, whole].map(count => "{origin + count * unit}e-6") else panic("there are four")
      (inner, outer) = if seed % 3 == 2 {
        ("{low},{low},{next},{middle}", "{low},{middle},{next},{high}")
      } else {
        ("{low},{low},{middle},{next}", "{middle},{low},{high},{next}")
      }

      // In degrees, a square's height is its longer side, so this needs a wider district.
      units: Units = if seed % 3 > 0 or part < 3 { :planar } else { :degrees }
      (map_size, halfway) = (20 * whole, (2 * rng.between(8, 60) + 1) * part)
      for size in halfway - 1..=halfway + 1 {
        options = "--size {map_size} --inset A={inner},{size}"
        tenths = (20 * size * whole + map_size * part) / (2 * map_size * part)
        result = run_on("A={inner} B={outer}", "name,X\nA,0\nB,0\n", options, units)
        expect result.stdout.lines().last()
          == "Inset A: 0 dots in 1 district, at {tenths / 10}.{tenths % 10} times the scale."
      }
    }
  })
}
