// How many callers the server has memory for, if every search finds every plate and they all browse
// the most cracked one.
//
// Near the process's limit, the runtime ends whichever call asks for more. So the server only lets
// in callers that it can answer, and has their searches, filters and fills take turns. The sizes
// here were measured, and test/memory.py and test/cracks.py try them. A MAG counts as a search.

pub type Capacity {
  pub readonly calls: Int,  // that are open at once
  pub readonly jobs: Int,   // searches, filters and fills that run at once
  pub readonly bytes_per_call: Int,
}
  claim @calls >= 1 and @jobs >= 1

// The buffers, and the copies of a full order's reply as it's built and sent. Then for each plate,
// its number if it passes, and whether it was found and whether it was dropped.
//
// That has room to spare for an ordinary plate's cracks. Beyond those, it needs their text, and as
// much again to sort them and for the allocator's rounding.
fn bytes_per_call(plates: Size, crack_bytes: Size) -> Int {
  (640 << 10) + 9 * plates + 2 * max(crack_bytes - ordinary_crack_bytes, 0)
}

const ordinary_crack_bytes = 8 << 10

// The table that spaces the years, a draft of the session, and the lists that a fill sorts.
fn bytes_per_job(plates: Size) -> Int { (5 << 20) + 160 * plates }

// `crack_bytes` is the most that any plate's cracks add to a reply, and `used` is what the process
// holds before the first call. Returns none if not even one would fit.
pub fn plan(plates: Size, crack_bytes: Size, limit: Size, used: Size) -> Capacity? {
  // Everything fits at once in two thirds of the limit, a little short of where calls are ended.
  claim if result is some(Capacity { calls, jobs, .. }) {
    used + calls * bytes_per_call(plates, crack_bytes) + jobs * bytes_per_job(plates)
      <= limit * 2 / 3
  }

  claim (result is none)
    == (used + bytes_per_call(plates, crack_bytes) + bytes_per_job(plates) > limit * 2 / 3)

  spare = limit * 2 / 3 - used
  per_call = bytes_per_call(plates, crack_bytes)

  // The jobs get a quarter, unless that would leave no room for a call.
  jobs = max(min(spare / 4, spare - per_call) / bytes_per_job(plates), 1)
  calls = (spare - jobs * bytes_per_job(plates)) / per_call
  if calls >= 1 { Capacity { calls, jobs, bytes_per_call: per_call } } else { none }
}

expect plan(500_000, 0, 256 << 20, 110 << 20) is none
expect plan(500_000, 0, 512 << 20, 110 << 20) is some(Capacity { calls: 30, jobs: 1, .. })
expect plan(2, 150 << 20, 512 << 20, 0) is some(Capacity { calls: 1, jobs: 8, .. })
