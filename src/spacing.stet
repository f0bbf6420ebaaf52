// Picks years that are as evenly spread as they can be.

pub data Year { number: Int, is_taken: Bool }

// The best choice of years that ends at a given year, and has a given number of picks.
type Chain { cost: Int, previous: Size? }

// Picks `count` of the years that aren't taken. With the taken ones, they span as long a time as
// possible, and then have the least sum of squared gaps, which is lowest when the gaps are equal.
// `years` has to be in ascending order, with no repeats.
pub fn pick(years: [Year], count: Size) -> List<Int> {
  require 1 <= count <= years.count(year => not year.is_taken)

  first = years[0].number
  last = years[years.size - 1].number
  lost_year_cost = (last - first).pow(2) + 1  // more than all the gaps can cost together

  // chains[end][picks] has every taken year up to years[end].
  var chains = List<List<Chain?>>()
  for end, year in years {
    own_picks = if year.is_taken { 0 } else { 1 }
    var row = List<Chain?>.filled(count + 1, none)
    if not years[..end].any(earlier => earlier.is_taken) {
      row[own_picks] = Chain { cost: (year.number - first) * lost_year_cost, previous: none }
    }

    for previous in last_taken_or_first(years[..end])..end {
      gap = year.number - years[previous].number
      for picks in own_picks..=count {
        chain = chains[previous][picks - own_picks] else continue
        cost = chain.cost + gap * gap
        if row[picks] is some(best) and best.cost <= cost { continue }
        row[picks] = Chain { cost, previous }
      }
    }

    chains.push(row)
  }

  var endings = List<(Int, Size)>()
  for end in last_taken_or_first(years)..years.size {
    chain = chains[end][count] else continue
    endings.push((chain.cost + (last - years[end].number) * lost_year_cost, end))
  }

  (_, best_end) = endings.min() else panic("there are enough years to pick")
  picks_of(years, chains, best_end, count)
}

// A chain can't jump over a taken year, so this is the earliest that can come before the next.
fn last_taken_or_first(years: [Year]) -> Size {
  years.find_last_where(year => year.is_taken) else 0
}

// Follows a chain back from its end.
fn picks_of(years: [Year], chains: [List<Chain?>], end: Size, count: Size) -> List<Int> {
  var picked = List<Int>(), next: Size? = end
  while next is some(at) {
    chain = chains[at][count - picked.size] else panic("a chain extends one that exists")
    if not years[at].is_taken { picked.push(years[at].number) }
    next = chain.previous
  }

  picked.reversed()
}
