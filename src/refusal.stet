import ./catalog { Catalog, PlateNumber }

// Why a command that was understood can't be carried out.
pub table Refusal | code: Str = name {
  no_target
  no_search
  no_page
  unknown_plate
  not_found
  filtered
  not_browsing
  no_more
  already_ordered
  order_full
  over_quota
  too_faint(List<PlateNumber>)
}

pub fn Refusal.explanation(self, catalog: Catalog) -> Text {
  match self {
    :no_target => "set one with TARGET"
    :no_search => "this target has no results yet, so send SEARCH"
    :no_page => "the list has no such page"
    :unknown_plate => "the catalog has no plate with that id"
    :not_found => "that plate missed the target, or wasn't sensitive enough"
    :filtered => "that plate was found, but doesn't pass the filter"
    :not_browsing => "no plate is being shown, so send BROWSE"
    :no_more => "there are no more plates that way"
    :already_ordered => "that plate is in the order"
    :order_full => "the order has reached its quota, so DROP a plate or raise the QUOTA"
    :over_quota => "the order has more plates than that, so DROP some first"
    :too_faint(too_shallow) => {
      ids = too_shallow.map(number => catalog.plates[number].id).join(" ")
      "first DROP the added plates whose limit is below that magnitude: {ids}"
    }
  }
}
