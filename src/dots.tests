import random
import ./inputs { counts_of }
import ./ledger { Ledger }
import ./outlines { Outlines }
import ./plain { rectangle }
import ./plain_allotment { by_row }
import ./ranking { Ranking }
import ./roster { Roster }
import ./scan { Frame }

fn choose_all(sieve: Sieve, surveyed: Land, ledger: Ledger) -> Dots {
  roster = Roster(ledger.districts)
  choose(sieve, surveyed, Quota { ledger, roster, sheet: 0 })
}

test "sparse, thin, crowded and full districts get the bands that a visit to every pixel gives" {
  sieve = Sieve(Ranking())
  for seed in 0..150 {
    var rng = random.new(seed)
    districts = List.filled_by(4, _ => {
      (left, top) = (rng.below(500), rng.below(500))
      [width, height] = List.filled_by(2, _ => 1 + rng.below([2, 30, 300][rng.below(3)]))
        else panic("there are two")
      List.filled(1, rectangle(left, top, left + width, top + height))
    })

    surveyed = Outlines { frame: Frame { width: 800, height: 800 }, districts }.survey()
    shares = surveyed.room.map(room => List.filled_by(5, _ => {
      Size(rng.below(min([2, 40, room][seed % 3], Int(room) / 5) + 1))
    }))

    people = counts_of(shares.map(row => row.map(share => Int(share))))
    allotted = ledger.allot(people, surveyed.room, by_row(4), 1)
    dots = choose_all(sieve, surveyed, allotted)
    expect allotted.dots == List.filled_by(5, group => shares.sum(row => Int(row[group])))
    for district, row in shares {
      bands = scatter.choose_bands(sieve.ranking, surveyed.usable(district), row)
      expect dots.ranks[district] == (bands.last().map(band => (band.last >> 16) + 1) else 0)
      (keys, groups) = dots.slots_of(district)
      for slot, band in bands {
        expect keys[slot] == band.last and groups[slot] == band.group
      }

      expect keys[bands.size..].all(key => key == (bands.last()?.last else 0))
    }
  }
}

test "every district of a batch gets its own dots" {
  districts = List.filled_by(200, at => List.filled(1, rectangle(at, 0, at + 1, 10)))
  surveyed = Outlines { frame: Frame { width: 200, height: 10 }, districts }.survey()
  people = counts_of(List.filled_by(200, at => [at % 4, 1]))
  sieve = Sieve(Ranking())
  dots = choose_all(sieve, surveyed, ledger.allot(people, surveyed.room, by_row(200), 1))
  var found = List<Dot>()
  dots.list_strip(sieve.ranking, surveyed.strips[0], 0, edit found)
  colors = found.map(dot => rle.byte_of(change_of(dot)))
  expect [0, 1].map(group => colors.count(color => color == palette.group_index(group)))
    == [300, 200]
}
