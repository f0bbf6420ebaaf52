// How many callers the server has memory for, if every search finds every plate.
//
// Near the process's limit, the runtime ends whichever call asks for more. So the server only lets
// in callers that it can answer, and has their searches, filters and fills take turns. The sizes
// here were measured, and test/memory.py tries them. A MAG counts as a search.

pub type Capacity {
  pub readonly calls: Int,  // that are open at once
  pub readonly jobs: Int,   // searches, filters and fills that run at once
}
  claim @calls >= 1 and @jobs >= 1

// The buffers, and the copies of a full order's reply as it's built and sent. Then for each plate,
// its number if it passes, and whether it was found and whether it was dropped.
pub fn bytes_per_call(plates: Size) -> Int { (640 << 10) + 9 * plates }

// The table that spaces the years, a draft of the session, and the lists that a fill sorts.
fn bytes_per_job(plates: Size) -> Int { (5 << 20) + 160 * plates }

// `used` is what the process holds before the first call. Returns none if not even one would fit.
pub fn plan(plates: Size, limit: Size, used: Size) -> Capacity? {
  // Everything fits at once in two thirds of the limit, a little short of where calls are ended.
  claim if result is some(Capacity { calls, jobs }) {
    used + calls * bytes_per_call(plates) + jobs * bytes_per_job(plates) <= limit * 2 / 3
  }

  claim (result is none) == (used + bytes_per_call(plates) + bytes_per_job(plates) > limit * 2 / 3)

  spare = limit * 2 / 3 - used
  jobs = max(spare / 4 / bytes_per_job(plates), 1)
  calls = (spare - jobs * bytes_per_job(plates)) / bytes_per_call(plates)
  if calls >= 1 { Capacity { calls, jobs } } else { none }
}

expect plan(500_000, 256 << 20, 110 << 20) is none
expect plan(500_000, 512 << 20, 110 << 20) == Capacity { calls: 30, jobs: 1 }
