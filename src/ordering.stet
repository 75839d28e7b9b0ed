// Finds the cheapest order for runs that are laid end to end, when what a run costs depends only on
// where it starts.

// Any number of steps is better than one more broken run, and any number of those than a split.
pub data Cost { splits: Int = 0, breaks: Int = 0, effort: Int = 0 }

pub Cost is Ordered

fn Cost.plus(self, other: Cost) -> Cost {
  Cost {
    splits: @splits + other.splits,
    breaks: @breaks + other.breaks,
    effort: @effort + other.effort,
  }
}

pub data Arrangement { order: List<Size>, cost: Cost }

// Trying every order of n runs takes n * 2^n steps.
const widest_window = 12

// `cost(run, start)` prices one run. The answer is the best there is for up to twelve runs. For
// more, it improves on `guess`, until reordering twelve neighbors at a time gains nothing.
pub fn arrange(sizes: [Size], guess: [Size], cost: fn(Size, Size) -> Cost) -> Arrangement {
  var order = copy guess
  var previous: Cost? = none
  loop {
    for first in 0..max(order.size - widest_window / 2, 1) by widest_window / 2 {
      start = order[..first].sum(run => sizes[run])
      reorder(edit order[first..min(first + widest_window, order.size)], sizes, start, cost)
    }

    total = total_cost(order, sizes, cost)
    if order.size <= widest_window or previous == total {
      return Arrangement { order, cost: total }
    }

    previous = total
  }
}

fn total_cost(order: [Size], sizes: [Size], cost: fn(Size, Size) -> Cost) -> Cost {
  var total = Cost {}, start = 0
  for run in order {
    total = total.plus(cost(run, start))
    start += sizes[run]
  }

  total
}

// The cheapest way to lay down some of a window's runs: where they end, and which comes last.
data Prefix { cost: Cost, end: Size, last: Size }

// Whatever their order, the runs in a set end at the same place. So the best order of a set is the
// best order of all but one of them, followed by that one. A set is a bit mask.
fn reorder(edit window: [Size], sizes: [Size], start: Size, cost: fn(Size, Size) -> Cost) {
  runs = copy window
  var best: List<Prefix> = [Prefix { cost: Cost {}, end: start, last: 0 }]
  for set in 1..(1 << runs.size) {
    var cheapest: Prefix? = none
    for last in reverse 0..runs.size {  // On a tie, this keeps the order that was given.
      if (set & (1 << last)) == 0 { continue }
      before = best[set ^ (1 << last)]
      total = before.cost.plus(cost(runs[last], before.end))
      if cheapest is some(other) and other.cost <= total { continue }
      cheapest = Prefix { cost: total, end: before.end + sizes[runs[last]], last }
    }

    best.push(cheapest else panic("a set is empty"))
  }

  var left = best.size - 1
  for position in reverse 0..runs.size {
    window[position] = runs[best[left].last]
    left ^= 1 << best[left].last
  }
}
