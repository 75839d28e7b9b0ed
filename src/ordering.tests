type RunSize = Int where 1 <= it <= 5
type FewRuns = List<RunSize> where it.size <= 6

// A price with no pattern to it.
fn scrambled(seed: u16, run: Size, start: Size) -> Cost {
  mixed = (Int(seed) + 31 * run + 1) * (17 * start + 7 * run + 3) % 101
  Cost { splits: mixed % 5 / 4, effort: mixed }
}

// Tries every order of the runs that are left.
fn cheapest(left: [Size], sizes: [Size], start: Size, seed: u16) -> Cost {
  var costs = List<Cost>()
  for run in left {
    rest = cheapest(left.filter(other => other != run), sizes, start + sizes[run], seed)
    costs.push(scrambled(seed, run, start).plus(rest))
  }

  costs.min() else Cost {}
}

test "no order of a few runs is cheaper" (drawn: FewRuns, seed: u16) {
  sizes: List<Size> = drawn.map(size => Size(size))
  runs: List<Size> = List.filled_by(sizes.size, run => Size(run))
  found = arrange(sizes, runs, (run, start) => scrambled(seed, run, start))
  expect found.order.sorted() == runs
  expect found.cost == cheapest(runs, sizes, 0, seed)
}

test "a split outweighs any effort" { expect Cost { effort: 1_000_000 } < Cost { splits: 1 } }

test "more runs than fit in a window still reach their places" {
  runs: List<Size> = List.filled_by(each(13, 20), run => Size(run))
  found = arrange(runs.map(_ => Size(1)), runs.reversed(), (run, start) => Cost {
    effort: (run - start).pow(2),
  })

  expect found.order == runs
}
