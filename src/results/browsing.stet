// LIST, BROWSE, NEXT and PREV, which show the plates that pass.
part of results

const page_size = 20

// With no plate passing, there's one empty page.
pub fn Results.page_count(self) -> Int { max(@passing.size.ceil_div(page_size), 1) }

// Pages are counted from 1.
pub fn Results.page(self, page: Int) -> [PlateNumber] fails Refusal {
  // Each page carries on from the one before, so no plate is skipped or listed twice.
  claim if succeeds {
    result == @passing[20 * (page - 1)..min(20 * page, @passing.size)]
  }

  if not (1 <= page <= @page_count()) { fail Refusal.no_page }
  @passing[(page - 1) * page_size..].first_items(page_size)
}

// With no id, it begins at the oldest plate.
pub fn Results.browse(edit self, id: Text?) fails Refusal {
  claim if fails { identical(self, old self) }
  claim match rules.refusal(old self, :browse(id)) {
    some(reason) => fails reason
    none => succeeds and rules.is_carried_out(old self, :browse(id), self)
  }

  given = id else return @move_to(0)
  @move_to(@passing.find(@found_number(given)) else fail Refusal.filtered)
}

pub fn Results.next(edit self) fails Refusal {
  claim if fails { identical(self, old self) }
  claim match rules.refusal(old self, :next) {
    some(reason) => fails reason
    none => succeeds and rules.is_carried_out(old self, :next, self)
  }

  @move_by(1)
}

pub fn Results.previous(edit self) fails Refusal {
  claim if fails { identical(self, old self) }
  claim match rules.refusal(old self, :previous) {
    some(reason) => fails reason
    none => succeeds and rules.is_carried_out(old self, :previous, self)
  }

  @move_by(-1)
}

fn Results.move_by(edit self, steps: Int) fails Refusal {
  index = @browsed_index else fail Refusal.not_browsing
  @move_to(index + steps)
}

fn Results.move_to(edit self, index: Int) fails Refusal {
  if not (0 <= index < @passing.size) { fail Refusal.no_more }
  @browsed_index = index
}
