// Items in numbered groups, all in one block of memory.

// Group g's items are those from starts[g] up to starts[g + 1].
pub type Grouped<T> { items: List<T>, starts: List<u32> }
  claim @starts.size > 0
  claim every at in 1..@starts.size { @starts[at - 1] <= @starts[at] <= @items.size }

pub fn Grouped.size<T>(self) -> Size { @starts.size - 1 }

pub inline fn Grouped.at<T>(self, group: Size) -> [T] {
  require group < @size()
  claim never panics

  @items[@starts[group]..@starts[group + 1]]
}

// A counting sort, which makes an item from each source. Any item will do for `blank`.
pub inline fn group<S: Plain, T: Plain>(
  sources: [S],
  groups: Size,
  blank: T,
  group_of: fn(S) -> Size,
  item_of: fn(S) -> T,
) -> Grouped<T> {
  claim result.size() == groups
  claim every number in 0..groups {
    identical(result.at(number), sources.filter(each => group_of(each) == number).map(item_of))
  }

  var starts = List.filled(groups + 1, u32(0))
  for done, source in sources {
    invariant every g in 0..=groups {
      starts[g] == sources[..done].count(each => group_of(each) == g)
    }

    invariant every each in sources[..done] { group_of(each) < groups }

    edit counts = starts[..groups]
    counts[group_of(source)] += 1
  }

  // Each start begins at its group's end, and moves back as the items are filled in.
  for number in 0..groups {
    invariant every g in 0..=groups {
      starts[g] == sources.count(each => if g <= number {
        group_of(each) <= g
      } else {
        group_of(each) == g
      })
    }

    starts[number + 1] += starts[number]
  }

  spec ends = starts
  var items = List.filled(sources.size, blank)
  for at, source in reverse sources {
    invariant every g in 0..groups {
      starts[g] == ends[g] - sources[at..].count(each => group_of(each) == g)
    }

    invariant starts[groups] == sources.size
    invariant every g in 0..groups {
      identical(
        items[starts[g]..ends[g]],
        sources[at..].filter(each => group_of(each) == g).map(item_of),
      )
    }

    own = group_of(source)
    prove sources[at..].count(each => group_of(each) == own)
      <= sources.count(each => group_of(each) == own)
    prove every g in 0..own { ends[g] < starts[own] }
    prove every g in own + 1..groups { ends[own] <= starts[g] }
    starts[own] -= 1
    items[starts[own]] = item_of(source)
  }

  Grouped { items, starts }
}
