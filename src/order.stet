// A scanning order: the plates that a caller wants the archivist to scan.
import bitset { BitSet }
import ./catalog { PlateNumber }
import ./refusal { Refusal }

pub type Quota = Int where 1 <= it <= 1000

pub type Order {
  pub readonly quota: Quota = 10,
  pub readonly plates: Set<PlateNumber> = Set(),
  // Those that the caller asked for. The server chose the rest.
  pub readonly added: Set<PlateNumber> = Set(),
  // The plates that the server mustn't choose. A caller may drop the whole catalog, so each is a
  // bit.
  pub readonly dropped: BitSet = BitSet.new(),
}
  // An order never exceeds its quota.
  claim @plates.size <= @quota
  // A plate that was added is in the order.
  claim every plate in @added { @plates.has(plate) }

pub fn Order.new() -> Order { Order {} }

pub fn Order.room(self) -> Size { @quota - @plates.size }

// The caller decides which plates go, so a quota that they don't fit is refused.
pub fn Order.set_quota(edit self, quota: Quota) fails Refusal {
  claim fails == (quota < old @plates.size)
  claim identical(self, if fails { old self } else { Order { ..old self, quota } })

  if quota < @plates.size { fail Refusal.over_quota }
  @quota = quota
}

// A plate that the server chose becomes the caller's own, and needs no more room.
pub fn Order.add(edit self, plate: PlateNumber) fails Refusal {
  claim fails
    == ((old @added).has(plate) or (not (old @plates).has(plate) and old @plates.size == @quota))

  claim if fails { identical(self, old self) }
  claim every other: PlateNumber {
    @plates.has(other) == ((old @plates).has(other) or (succeeds and other == plate))
  }

  claim every other: PlateNumber {
    @added.has(other) == ((old @added).has(other) or (succeeds and other == plate))
  }

  claim every other: PlateNumber {
    @dropped.has(other) == ((old @dropped).has(other) and (fails or other != plate))
  }

  if @added.has(plate) { fail Refusal.already_ordered }
  if not @plates.has(plate) and @room() == 0 { fail Refusal.order_full }
  @plates.add(plate)
  @added.add(plate)
  @dropped.remove(plate)
}

// Puts in a plate of the server's choice.
pub fn Order.choose(edit self, plate: PlateNumber) {
  require @room() > 0 and not @plates.has(plate)

  @plates.add(plate)
}

// Takes out all that the server chose. They aren't dropped, so it may choose them again.
pub fn Order.unfill(edit self) {
  claim every plate: PlateNumber { @plates.has(plate) == (old @added).has(plate) }

  @plates.retain(plate => @added.has(plate))
}

// Takes out the server's choices that aren't among these, and returns them, oldest first.
pub fn Order.keep_only(edit self, kept: BitSet) -> List<PlateNumber> {
  // Only the caller may take out a plate that they added.
  proved require every plate in @added { kept.has(plate) }

  claim result == (old @plates).keys().sorted().filter(plate => not @plates.has(plate))
  claim every plate: PlateNumber {
    @plates.has(plate) == ((old @plates).has(plate) and kept.has(plate))
  }

  leaving = @oldest_first().filter(plate => not kept.has(plate))
  @plates.retain(plate => kept.has(plate))
  proof filter_same(
    (old @plates).keys().sorted(),
    plate => not kept.has(plate),
    plate => not @plates.has(plate),
  )
  leaving
}

// The plate needn't be in the order, so that a caller can rule one out while browsing.
pub fn Order.drop(edit self, plate: PlateNumber) {
  claim @dropped.has(plate)
  claim every other: PlateNumber {
    @plates.has(other) == ((old @plates).has(other) and other != plate)
  }

  @plates.swap_remove(plate)
  @added.swap_remove(plate)
  @dropped.add(plate)
}

pub fn Order.oldest_first(self) -> List<PlateNumber> {
  // An order never repeats a plate.
  claim every later in 1..result.size { result[later - 1] < result[later] }
  claim result.size == @plates.size and every plate in result { @plates.has(plate) }

  by_age(@plates)
}

pub fn Order.added_oldest_first(self) -> List<PlateNumber> { by_age(@added) }

// A later plate has a higher number.
fn by_age(plates: Set<PlateNumber>) -> List<PlateNumber> { plates.keys().sorted() }
