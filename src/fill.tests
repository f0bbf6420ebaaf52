import random

// Plate n is from years[n].
fn candidates_from(years: [Int]) -> List<Candidate> {
  List.filled_by(years.size, plate => Candidate { plate, year: years[plate] })
}

fn filled(years: [Int], quota: Int, added: [Size] = [], dropped: [Size] = []) -> List<Size> {
  var order = Order.new()
  order.set_quota(quota)
  for plate in added { order.add(plate) }
  for plate in dropped { order.drop(plate) }
  fill(edit order, candidates_from(years))
  order.oldest_first()
}

test "a busy year gets one plate, its best, until every year has one" {
  years = [1900, 1900, 1900, 1901, 1950, 1950, 1990]
  expect filled(years, 3) == [0, 4, 6]
  expect filled(years, 4) == [0, 3, 4, 6]
  expect filled(years, 6) == [0, 1, 3, 4, 5, 6]
  expect filled(years, 100).size == 7
  expect filled([], 5) == []
}

test "second plates are spread too" {
  years = [1900, 1900, 1910, 1910, 1940, 1940, 1990, 1990]
  expect filled(years, 7) == [0, 1, 2, 4, 5, 6, 7]
  expect filled(years, 7, added: [2, 3]) == [0, 1, 2, 3, 4, 6, 7]
}

test "the server works around the caller's choices" {
  years = [1900, 1900, 1930, 1945, 1960, 1990]
  expect filled(years, 3) == [0, 3, 5]
  expect filled(years, 3, added: [1]) == [1, 3, 5]
  expect filled(years, 4, added: [2], dropped: [0]) == [1, 2, 4, 5]
  expect filled(years, 2, dropped: [0, 1]) == [2, 5]
  expect filled(years, 1, added: [3]) == [3]
}

type SmallYear = Int where 1900 <= it <= 1907
type SmallQuota = Int where 1 <= it <= 12

// What the caller does with a plate. `leave_too` is a second `leave`, so that about half of the
// drawn plates are left for the fill to choose among.
type Choice = add | drop | leave | leave_too
type Shelf = List<(SmallYear, Choice)> where it.size <= 24

test "no year gets ahead of one that has a plate to spare" (shelf: Shelf, quota: SmallQuota) {
  years: List<Int> = shelf.map(entry => entry.0)
  plates = List.filled_by(shelf.size, plate => Size(plate))
  added = plates.filter(plate => shelf[plate].1 is :add).first_items(quota - 1)
  dropped = plates.filter(plate => shelf[plate].1 is :drop)
  chosen = filled(years, quota, added, dropped)
  expect chosen.size == min(quota, shelf.size - dropped.size)

  counts = years.map(year => chosen.count(plate => years[plate] == year))
  for plate in chosen.filter(plate => not added.has(plate)) {
    for spare in plates.filter(spare => not chosen.has(spare) and not dropped.has(spare)) {
      expect counts[plate] <= counts[spare] + 1
      expect years[plate] != years[spare] or plate < spare
    }
  }
}

// Lower is better: a longer span, and then more even gaps.
fn unevenness(years: [Int]) -> (Int, Int) {
  sorted = years.sorted()
  gaps = List.filled_by(sorted.size - 1, at => sorted[at + 1] - sorted[at])
  (-gaps.sum(), gaps.sum(gap => gap * gap))
}

test "the last round goes to the years that are best spread, with the caller's" (seed: u64) {
  var rng = random.new(seed), years = List<Int>(), added = List<Size>()
  distinct = [1900, 1903, 1920, 1931, 1955, 1960, 1990]
  for year in distinct {
    (plates, by_hand) = (rng.below(5), rng.below(10) - 5)
    for nth in 0..plates {
      if nth < by_hand { added.push(years.size) }
      years.push(year)
    }
  }

  for quota in added.size + 1..=years.size {
    chosen = filled(years, quota, added)
    counts = years.map(year => chosen.count(plate => years[plate] == year))
    depth = chosen.filter(plate => not added.has(plate)).map(plate => counts[plate]).max()
      else panic("there was room for a plate")

    // Any year with that many plates could have got that far, and some had by the caller's choice.
    reached = distinct.filter(year => chosen.count(plate => years[plate] == year) >= depth)
    taken = distinct.filter(year => added.count(plate => years[plate] == year) >= depth)
    var rivals: List<List<Int>> = [taken]
    for year in distinct {
      if years.count(other => other == year) >= depth and not taken.has(year) {
        rivals += rivals.map(rival => rival + [year])
      }
    }

    rivals.retain(rival => rival.size == reached.size)
    expect rivals.map(rival => unevenness(rival)).min() == unevenness(reached)
  }
}
