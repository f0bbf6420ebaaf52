// Which plates a fill is offered, and in what order of preference. fill.stet chooses among them.
part proofs/candidates

import ./catalog { PlateNumber }
import ./fill { Candidate }
import ./plate { Rank }
import ./results { Results }
import ./rules

data RankedPlate { rank: Rank, plate: PlateNumber }

pub fn best_first(results: Results) -> List<Candidate> {
  // Every plate that passes is offered, under its own year.
  claim every number in results.passing {
    any candidate in result { candidate.plate == number }
  }

  claim every candidate in result {
    results.passing.has(candidate.plate)
      and candidate.year == results.catalog.plates[candidate.plate].date.year
  }

  // Each is offered once, and the better of two comes first.
  claim result.all_distinct(candidate => candidate.plate)
  claim every later in 0..result.size {
    every earlier in 0..later {
      rules.is_better(results, result[earlier].plate, result[later].plate)
    }
  }

  var ranked = results.passing.map(plate => RankedPlate { rank: results.rank(plate), plate })
  ranked.sort_by(entry => entry.rank)  // The sort is stable, so a tie goes to the older plate.
  proof sorted_is_best_first(results, ranked)
  ranked.map(entry => candidate_of(results, entry.plate))
}

// An ordered plate that doesn't pass still counts toward its year, so a fill has to know of it.
pub fn ordered_but_filtered(results: Results) -> List<Candidate> {
  claim every number in results.order.plates {
    results.passing.has(number) or any candidate in result { candidate.plate == number }
  }

  claim every candidate in result {
    results.order.plates.has(candidate.plate)
      and not results.passing.has(candidate.plate)
      and candidate.year == results.catalog.plates[candidate.plate].date.year
  }

  claim result.all_distinct(candidate => candidate.plate)

  // For a found plate, the filter gives the same answer as `passing.has`. That would scan a list
  // as long as the catalog for each of up to 1,000 plates.
  results.order.plates.keys()
    .filter(number => not results.filter.passes(results.catalog.plates[number], results.target))
    .map(number => candidate_of(results, number))
}

fn candidate_of(results: Results, plate: PlateNumber) -> Candidate {
  Candidate { plate, year: results.catalog.plates[plate].date.year }
}
