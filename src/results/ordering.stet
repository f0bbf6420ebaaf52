// QUOTA, ADD, DROP, FILL and UNFILL, which change the order.
part of results

// The plate with this id, or with no id, the one that is being browsed.
fn Results.named_number(self, id: Text?) -> PlateNumber fails Refusal {
  claim if succeeds { @found.has(result) }

  if id is some(given) { return @found_number(given) }
  @browsed_number() else fail Refusal.not_browsing
}

pub fn Results.set_quota(edit self, quota: Quota) fails Refusal {
  claim if fails { identical(self, old self) }
  claim match rules.refusal(old self, :quota(quota)) {
    some(reason) => fails reason
    none => succeeds and rules.is_carried_out(old self, :quota(quota), self)
  }

  @order.set_quota(quota)
}

pub fn Results.add(edit self, id: Text?) fails Refusal {
  claim if fails { identical(self, old self) }
  claim match rules.refusal(old self, :add(id)) {
    some(reason) => fails reason
    none => succeeds and rules.is_carried_out(old self, :add(id), self)
  }

  @order.add(@named_number(id))
}

pub fn Results.drop(edit self, id: Text?) fails Refusal {
  claim if fails { identical(self, old self) }
  claim match rules.refusal(old self, :drop(id)) {
    some(reason) => fails reason
    none => succeeds and rules.is_carried_out(old self, :drop(id), self)
  }

  @order.drop(@named_number(id))
}

pub fn Results.fill(edit self) {
  claim rules.is_carried_out(old self, :fill, self)

  var offered = candidates.best_first(self)
  spec best = offered
  hidden = candidates.ordered_but_filtered(self)
  offered.extend(hidden)

  // Every ordered plate is a candidate, before the fill and after it, so none is missed in counting
  // a year's plates.
  prove every candidate in best { offered.has(candidate) }
  prove every candidate in hidden { offered.has(candidate) }
  prove every candidate in offered { best.has(candidate) or hidden.has(candidate) }
  prove every number in @order.plates {
    any candidate in offered { candidate.plate == number }
  }

  fill.fill(edit @order, offered)
  prove every number in @order.plates {
    any candidate in offered { candidate.plate == number }
  }

  prove every candidate in offered {
    rules.year_of(old self, candidate.plate) == candidate.year
      and fill.has_year(@order, offered, candidate.year)
        == rules.has_year(old self, @order, candidate.year)
  }

  prove rules.serves_each_year(old self, @order)
  prove rules.takes_the_best(old self, @order)
}

pub fn Results.unfill(edit self) {
  claim rules.is_carried_out(old self, :unfill, self)

  @order.unfill()
}
