// How the server chooses plates for an order.
//
// The years take turns, in rounds. In each round a year offers its best remaining plate, and one
// that the caller gave two plates sits out two rounds. When the order has no room for a whole
// round, the places go to the years that are the most evenly spread.
import ./catalog { PlateNumber }
import ./order { Order }
import ./spacing

// A plate that shows the target.
pub data Candidate { plate: PlateNumber, year: Int }

type Turn { candidate: Candidate, round: Int }

// Within a year, the plates that come first in `candidates` are preferred.
pub fn fill(edit order: Order, candidates: [Candidate]) {
  // It keeps what the caller decided.
  claim order.quota == old order.quota
  claim every plate in old order.plates { order.plates.has(plate) }
  claim every plate in order.plates {
    (old order.plates).has(plate)
      or (not (old order.dropped).has(plate)
        and any candidate in candidates { candidate.plate == plate })
  }

  // No place stays empty that a plate could take.
  claim order.plates.size == order.quota or every candidate in candidates {
    order.plates.has(candidate.plate) or (old order.dropped).has(candidate.plate)
  }

  turns = queue(order, candidates)
  for at, turn in turns {
    invariant order.quota == old order.quota
    invariant every plate: PlateNumber {
      order.plates.has(plate)
        == ((old order.plates).has(plate)
          or any done in turns[..at] { done.candidate.plate == plate })
    }

    if order.room() == 0 { break }
    order.add(turn.candidate.plate) catch _ { panic("a spare plate is in the queue once") }
  }
}

fn is_spare(order: Order, plate: PlateNumber) -> Bool {
  not order.plates.has(plate) and not order.dropped.has(plate)
}

// Every spare plate, in the order that they get a place.
fn queue(order: Order, candidates: [Candidate]) -> List<Turn> {
  claim every turn in result {
    candidates.has(turn.candidate) and is_spare(order, turn.candidate.plate)
  }

  claim every candidate in candidates {
    if is_spare(order, candidate.plate) {
      any turn in result { turn.candidate == candidate }
    }
  }

  ordered = count_by_year(candidates.filter(candidate => order.plates.has(candidate.plate)))
  spare = candidates.filter(candidate => is_spare(order, candidate.plate))
  turns = deal(spare, ordered).sorted_by(turn => turn.round)
  favored = favored_years(turns, ordered, order.room())
  turns.sorted_by(turn => (turn.round, not favored.has(turn.candidate.year)))
}

fn count_by_year(candidates: [Candidate]) -> Map<Int, Int> {
  var counts = Map<Int, Int>()
  for candidate in candidates { counts.increment(candidate.year) }
  counts
}

// Gives each spare plate its round. `ordered` has how many plates each year has already.
fn deal(spare: [Candidate], ordered: Map<Int, Int>) -> List<Turn> {
  claim result.size == spare.size and every at, turn in result { turn.candidate == spare[at] }

  var turns = List<Turn>(), next_round = copy ordered
  for candidate in spare {
    turns.push(Turn { candidate, round: next_round.get(candidate.year) else 0 })
    next_round.increment(candidate.year)
  }

  turns
}

// The years that get a place in the round where the room runs out. `turns` is sorted by round.
fn favored_years(turns: [Turn], ordered: Map<Int, Int>, room: Size) -> Set<Int> {
  last_round = (turns.get(room - 1) else return Set()).round
  var years = List<spacing.Year>()
  for turn in turns {
    if turn.round == last_round {
      years.push(spacing.Year { number: turn.candidate.year, is_taken: false })
    }
  }

  for year, count in ordered {
    if count > last_round { years.push(spacing.Year { number: year, is_taken: true }) }
  }

  places = room - turns.count(turn => turn.round < last_round)
  Set.of(spacing.pick(years.sorted_by(year => year.number), places))
}
