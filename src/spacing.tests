fn years_of(free: [Int], taken: [Int] = []) -> List<Year> {
  (free + taken).sorted().map(number => Year { number, is_taken: taken.has(number) })
}

test "the picks are evenly spaced" {
  every_year = years_of(List.filled_by(91, at => 1900 + at))
  expect pick(every_year, 1) == [1900]
  expect pick(every_year, 2) == [1900, 1990]
  expect pick(every_year, 4) == [1900, 1930, 1960, 1990]
  expect pick(every_year, 91).size == 91
}

test "a crowded decade doesn't draw the picks to it" {
  expect pick(years_of([1900, 1901, 1902, 1903, 1904, 1950, 1989]), 3) == [1900, 1950, 1989]
}

test "the picks fall between the years that are taken" {
  expect pick(years_of([1901, 1920, 1945, 1965], taken: [1900, 1930, 1990]), 1) == [1965]
  expect pick(years_of([1900, 1990], taken: [1920]), 1) == [1990]
}

// Lower is better.
fn score(chosen: [Int]) -> (Int, Int) {
  sorted = chosen.sorted()
  var squares = 0
  for at in 1..sorted.size { squares += (sorted[at] - sorted[at - 1]).pow(2) }
  (sorted[0] - sorted[sorted.size - 1], squares)
}

type Gap = Int where 1 <= it <= 40
type Layout = List<(Gap, Bool)> where it.size <= 9

test "no other choice is better" (layout: Layout) {
  var free = List<Int>(), taken = List<Int>(), year = 1800
  for (gap, is_taken) in layout {
    year += gap
    if is_taken { taken.push(year) } else { free.push(year) }
  }

  var choices: List<List<Int>> = [[]]
  for number in free { choices += choices.map(choice => choice + [number]) }

  for count in 1..=free.size {
    picked = pick(years_of(free, taken), count)
    rivals = choices.filter(choice => choice.size == count)
    expect rivals.has(picked)
    expect rivals.all(rival => score(picked + taken) <= score(rival + taken))
  }
}
