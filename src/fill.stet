// How the server chooses plates for an order.
//
// The years take turns, in rounds. In each round a year offers its best remaining plate, and one
// that the caller gave two plates sits out two rounds. When the order has no room for a whole
// round, the places go to the years that are the most evenly spread.
import ./catalog { PlateNumber }
import ./order { Order }
import ./spacing

// A plate that may be chosen unless it's dropped, or one that is in the order already.
pub data Candidate { plate: PlateNumber, year: Int }

type Turn { candidate: Candidate, round: Int }

pub spec fn has_year(order: Order, candidates: [Candidate], year: Int) -> Bool {
  any candidate in candidates { candidate.year == year and order.plates.has(candidate.plate) }
}

// Within a year, the plates that come first in `candidates` are preferred.
pub fn fill(edit order: Order, candidates: [Candidate]) {
  proved require candidates.all_distinct(candidate => candidate.plate)

  // It keeps what the caller decided.
  claim order.quota == old order.quota and identical(order.added, old order.added)
  claim every plate: PlateNumber { order.dropped.has(plate) == (old order.dropped).has(plate) }
  claim every plate in old order.plates { order.plates.has(plate) }
  claim every plate in order.plates {
    (old order.plates).has(plate)
      or (not (old order.dropped).has(plate)
        and any candidate in candidates { candidate.plate == plate })
  }

  // No place stays empty that a plate could take.
  claim order.plates.size == order.quota or every candidate in candidates {
    order.plates.has(candidate.plate) or (old order.dropped).has(candidate.plate)
  }

  // It only gives a year a second plate if every year that could have one does.
  claim every chosen in candidates {
    every twin in candidates {
      if twin.year == chosen.year
          and twin.plate != chosen.plate
          and order.plates.has(twin.plate)
          and order.plates.has(chosen.plate)
          and not (old order.plates).has(chosen.plate) {
        every other in candidates {
          (old order.dropped).has(other.plate) or has_year(order, candidates, other.year)
        }
      }
    }
  }

  // It never passes over a spare plate for a later candidate of the same year.
  claim every later, chosen in candidates {
    every better in candidates[..later] {
      if better.year == chosen.year
          and order.plates.has(chosen.plate)
          and not (old order.plates).has(chosen.plate) {
        order.plates.has(better.plate) or (old order.dropped).has(better.plate)
      }
    }
  }

  turns = queue(order, candidates)
  for at, turn in turns {
    invariant every plate: PlateNumber {
      order.plates.has(plate)
        == ((old order.plates).has(plate)
          or any done in turns[..at] { done.candidate.plate == plate })
    }

    if order.room() == 0 { break }
    order.choose(turn.candidate.plate)
  }
}

spec fn has_one_turn_a_round(turns: [Turn]) -> Bool {
  every a in turns {
    every b in turns {
      if a.candidate.year == b.candidate.year and a.round == b.round { a == b }
    }
  }
}

spec fn has_first_turn(turns: [Turn], year: Int) -> Bool {
  any turn in turns { turn.candidate.year == year and turn.round == 0 }
}

// Within a year, an earlier candidate has an earlier round.
spec fn keeps_preference(turns: [Turn], candidates: [Candidate]) -> Bool {
  every a in turns {
    every b in turns {
      every later in 0..candidates.size {
        every earlier in 0..later {
          if a.candidate == candidates[earlier]
              and b.candidate == candidates[later]
              and a.candidate.year == b.candidate.year {
            a.round < b.round
          }
        }
      }
    }
  }
}

fn is_spare(order: Order, plate: PlateNumber) -> Bool {
  not order.plates.has(plate) and not order.dropped.has(plate)
}

// Every spare plate, in the order that they get a place.
fn queue(order: Order, candidates: [Candidate]) -> List<Turn> {
  proved require candidates.all_distinct(candidate => candidate.plate)

  claim keeps_preference(result, candidates)
  claim every turn in result {
    candidates.has(turn.candidate) and is_spare(order, turn.candidate.plate)
  }

  claim every candidate in candidates {
    if is_spare(order, candidate.plate) {
      any turn in result { turn.candidate == candidate }
    }
  }

  // Round 0 comes first, and has one turn for each year that has no plate yet.
  claim every later in 0..result.size {
    every earlier in 0..later { result[earlier].round <= result[later].round }
  }

  claim every turn in result {
    turn.round >= if has_year(order, candidates, turn.candidate.year) { 1 } else { 0 }
  }

  claim has_one_turn_a_round(result)
  claim every candidate in candidates {
    if is_spare(order, candidate.plate) {
      has_year(order, candidates, candidate.year) or has_first_turn(result, candidate.year)
    }
  }

  ordered = count_by_year(candidates.filter(candidate => order.plates.has(candidate.plate)))
  spare = candidates.filter(candidate => is_spare(order, candidate.plate))
  var turns = deal(spare, ordered)
  spec dealt = turns
  prove keeps_preference(dealt, candidates)

  turns.sort_by(turn => turn.round)
  favored = favored_years(turns, ordered, order.room())
  turns.sort_by(turn => (turn.round, not favored.has(turn.candidate.year)))
  prove every candidate in spare {
    if has_first_turn(dealt, candidate.year) { has_first_turn(turns, candidate.year) }
  }

  turns
}

fn count_by_year(candidates: [Candidate]) -> Map<Int, Int> {
  claim every year: Int {
    result.has(year) == any candidate in candidates { candidate.year == year }
  }

  claim every _, count in result { count >= 1 }

  var counts = Map<Int, Int>()
  for candidate in candidates { counts.increment(candidate.year) }

  counts
}

// Gives each spare plate its round. `ordered` has how many plates each year has already.
fn deal(spare: [Candidate], ordered: Map<Int, Int>) -> List<Turn> {
  claim result.size == spare.size and every at, turn in result { turn.candidate == spare[at] }
  claim every turn in result { turn.round >= (ordered.get(turn.candidate.year) else 0) }
  claim has_one_turn_a_round(result)
  claim every later in 0..result.size {
    every earlier in 0..later {
      if spare[earlier].year == spare[later].year { result[earlier].round < result[later].round }
    }
  }

  claim every candidate in spare {
    ordered.has(candidate.year) or has_first_turn(result, candidate.year)
  }

  var turns = List<Turn>(), next_round = copy ordered
  for at, candidate in spare {
    invariant turns.size == at and every done, turn in turns { turn.candidate == spare[done] }
    invariant every year: Int { (next_round.get(year) else 0) >= (ordered.get(year) else 0) }
    invariant every turn in turns {
      (ordered.get(turn.candidate.year) else 0)
        <= turn.round
        < (next_round.get(turn.candidate.year) else 0)
    }

    invariant every year: Int {
      if next_round.has(year) { ordered.has(year) or has_first_turn(turns, year) }
    }

    round = next_round.get(candidate.year) else 0
    turns.push(Turn { candidate, round })
    next_round[candidate.year] = round + 1
  }

  turns
}

// The years that get a place in the round where the room runs out. `turns` is sorted by round.
fn favored_years(turns: [Turn], ordered: Map<Int, Int>, room: Size) -> Set<Int> {
  last_round = (turns.get(room - 1) else return Set()).round
  var years = List<spacing.Year>()
  for turn in turns {
    if turn.round == last_round {
      years.push(spacing.Year { number: turn.candidate.year, is_taken: false })
    }
  }

  for year, count in ordered {
    if count > last_round { years.push(spacing.Year { number: year, is_taken: true }) }
  }

  places = room - turns.count(turn => turn.round < last_round)
  Set.of(spacing.pick(years.sorted_by(year => year.number), places))
}
