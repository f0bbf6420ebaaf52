part of candidates

// Plates that are in order of rank, with ties in order of age, are each better than all after them.
proof fn sorted_is_best_first(results: Results, ranked: [RankedPlate]) {
  require every entry in ranked {
    if results.rank(entry.plate) returns rank { identical(rank, entry.rank) }
  }

  require every later in 0..ranked.size {
    every earlier in 0..later {
      ranked[earlier].rank < ranked[later].rank or ranked[earlier].rank == ranked[later].rank
    }
  }

  require every later in 0..ranked.size {
    every earlier in 0..later {
      if ranked[earlier].rank == ranked[later].rank { ranked[earlier].plate < ranked[later].plate }
    }
  }

  claim every later in 0..ranked.size {
    every earlier in 0..later {
      rules.is_better(results, ranked[earlier].plate, ranked[later].plate)
    }
  }
}
