// How many callers the server has memory for, if every search finds every plate and they all browse
// the most cracked one.
//
// Near the process's limit, the runtime ends whichever call asks for more. So the server only lets
// in callers that it can answer, and has their searches, filters and fills take turns. The sizes
// here were measured, and test/memory.py and test/cracks.py try them. A MAG counts as a search.
import runtime
import settings
import ./catalog { Catalog }
import ./plate { Plate, max_side_mm }

pub type Capacity {
  pub readonly calls: Int,  // that are open at once
  pub readonly jobs: Int,   // searches, filters and fills that run at once
  pub readonly bytes_per_call: Int,
}
  claim @calls >= 1 and @jobs >= 1

pub fn for_catalog(catalog: Catalog) -> Capacity {
  limit = runtime.read(:memory_limit) else Size.max_items()
  used = runtime.read(:memory) else 0
  plan(catalog.plates.size, most_crack_text(catalog), limit, used)
    else fail settings.invalid("STET_MEMORY", "there's too little memory to search this catalog")
}

// The buffers, and the copies of a full order's reply as it's built and sent. Then for each plate,
// its number if it passes, and whether it was found and whether it was dropped. Then for BROWSE,
// the cracks' text, and as much again to sort them and for the allocator's rounding.
fn bytes_per_call(plates: Size, most_text: Size) -> Int {
  (640 << 10) + 9 * plates + 2 * max(most_text - free_crack_text, 0)
}

// The fixed part of a call's allowance has room to spare for this many bytes of cracks. That's what
// keeps 100 points on a plate from costing any places, as README.md promises, even if each is a
// chip.
const free_crack_text = 8 << 10

// The largest plate allowed prints the longest numbers: its side as a coordinate, and its diagonal
// as a distance. The words are those of `reply.add_crack_line`.
const longest_coordinate = max_side_mm.to_fixed(2)
const longest_distance = max_side_mm.hypot(max_side_mm).to_fixed(2)
const text_per_crack = "crack distance={longest_distance} path=".size
const text_per_point = "{longest_coordinate},{longest_coordinate};".size

// The most bytes that this plate's cracks can add to the reply that browses it.
pub fn crack_text_bound(glass: Plate) -> Size {
  glass.cracks.sum(crack => text_per_crack + text_per_point * crack.size)
}

// The same, for the most cracked plate.
fn most_crack_text(catalog: Catalog) -> Size {
  var most: Size = 0
  for glass in catalog.plates { most = max(most, crack_text_bound(glass)) }

  most
}

// The table that spaces the years, a draft of the session, and the lists that a fill sorts.
fn bytes_per_job(plates: Size) -> Int { (5 << 20) + 160 * plates }

// `most_text` is the most that any plate's cracks add to a reply, and `used` is what the process
// holds before the first call. Returns none if not even one would fit.
pub fn plan(plates: Size, most_text: Size, limit: Size, used: Size) -> Capacity? {
  // Everything fits at once in two thirds of the limit, a little short of where calls are ended.
  claim if result is some(Capacity { calls, jobs, .. }) {
    used + calls * bytes_per_call(plates, most_text) + jobs * bytes_per_job(plates) <= limit * 2 / 3
  }

  claim (result is none)
    == (used + bytes_per_call(plates, most_text) + bytes_per_job(plates) > limit * 2 / 3)

  spare = limit * 2 / 3 - used
  per_call = bytes_per_call(plates, most_text)

  // The jobs get a quarter, unless that would leave no room for a call.
  jobs = max(min(spare / 4, spare - per_call) / bytes_per_job(plates), 1)
  calls = (spare - jobs * bytes_per_job(plates)) / per_call
  if calls >= 1 { Capacity { calls, jobs, bytes_per_call: per_call } } else { none }
}

expect plan(500_000, 0, 256 << 20, 110 << 20) is none
expect plan(500_000, 0, 512 << 20, 110 << 20) is some(Capacity { calls: 30, jobs: 1, .. })
expect plan(2, 150 << 20, 512 << 20, 0) is some(Capacity { calls: 1, jobs: 8, .. })
