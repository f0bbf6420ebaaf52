# Reviews

## 2027-01-09, at 4300c0a (after MAG)

One minor bug was found. None was found in `MAG`.

### Bug: a star at a plate's exact center can miss an inclusive bound, or lose a tie

Start with this catalog, and send `TARGET 10 20 0 0 9` and `SEARCH`. The star has no drift and is at
each plate's center, so it's exactly 50 mm from every edge, and 3 mm from the chip in `c`.

```json
[
  {"id": "a", "date": "1900-01-01", "ra": 10, "dec": 20, "width_mm": 100, "height_mm": 100, "arcsec_per_mm": 60, "limiting_magnitude": 15},
  {"id": "b", "date": "1900-06-01", "ra": 10, "dec": 20, "width_mm": 100, "height_mm": 100, "arcsec_per_mm": 600, "limiting_magnitude": 15},
  {"id": "c", "date": "1901-01-01", "ra": 10, "dec": 20, "width_mm": 100, "height_mm": 100, "arcsec_per_mm": 60, "limiting_magnitude": 15, "cracks": [[{"x": 50, "y": 53}]]}
]
```

| Then send, in turn | The right answer, and why | What the program did |
|-|-|-|
| `BROWSE c` | No mark, since `near_crack` is for less than 3 mm (README.md) | `near_crack`, with `crack distance=3.00` |
| `QUOTA 1`, `FILL` | `a`, since a tie goes to the oldest (NOTES.md) | It chose `b` |
| `FILTER clear 50` | `OK passing 2 of 3`, since bounds are inclusive (README.md) | `OK passing 0 of 3`. With 49.999999999, two pass |
| `FILTER clear 3` | `OK passing 3 of 3`, likewise | `OK passing 2 of 3` |

It takes a distance that is exactly on a bound or tied, as when a caller gives the position that the
plates were centered on. Then it's common: of 500 plates of 127 by 102 mm with random centers, 263
failed `FILTER clear 51` for a star at their own center. README.md had warned of rounding only for
whether a star at the edge is on the glass.

### For the owner to decide

These are as README.md and NOTES.md describe, but each was seen, and could hurt a caller.

1. **A mistyped `MAG` can empty an order without saying so.** On the sample, after the ticket's
   `TARGET` and `SEARCH`, send `QUOTA 4`, `FILTER scale 10`, `FILL`, `FILTER off`, `MAG 19` and
   `MAG 9.5`. Both `MAG`s reply `OK found …`, and the order has gone from 4 plates to none. A new
   `FILL` brings back only two of the four. This is the open question in NOTES.md.
2. **`ERR too_faint` doesn't say which plate to drop,** and `ORDER` doesn't mark the added ones.
   After `ADD B-1187`, `QUOTA 20` and `FILL`, `MAG 15` is refused. Three ordered plates have limits
   below 15, and only one is in the way. A caller who drops all three keeps the other two out of
   every later `FILL`.
3. **One stranger can hold every place.** With 500,000 plates and 512 MB, 31 connections from one
   address each sent a blank line, and a newcomer got `ERR busy`. By NOTES.md, a line every 30
   minutes keeps those places.
4. **Sending the same `TARGET` again erases the order,** with only `OK target set` for a reply.

### What else was tried, with nothing wrong

- 90,000 random commands on 300 catalogs, against a separate model that used spherical trigonometry
  and tried every choice of years. They took in both poles, 0h, rotations, cracks, tied dates, and
  `MAG` among filters, browsing, drops, `FILL` and `UNFILL`.
- Odd numbers, angles and dates, bytes that aren't UTF-8, lines of 1,024 and 1,025 bytes, a
  half-closed connection, a last line with no ending, HTTP, and the server's replies sent back to it.
- A star 1e-10 degrees inside and outside an edge. Exactly on it, rounding decides, as README.md says.
- Catalogs that were empty, cut short, doubled, nested, reached by a link or overwritten while in
  use, or had a byte order mark, a repeated id, or a misspelled or repeated field. A stop and restart.
- Full servers of 31, 42 and 78 callers on 263,000 to 525,000 plates, all sending `MAG`, `FILTER` and
  `FILL` at once. Everyone was answered, within 11 s. Callers that hung up during a job freed their
  places, and 100,000 `BROWSE`s sent at once held up nobody else.
- `MAG` took 0.09 s on 500,000 plates, and 0.5 s on 3,000,000.

## 2027-01-09, at 9d57eef (a second look at the same code)

Two bugs were found, neither in the search or the order's rules. The rounding bug above is still
there, and is wider than it looked.

### Bug 1: browsing a finely traced crack can end calls, and lose their orders

This writes a catalog in which plate `b` has one crack, traced at every 0.005 mm. README.md sets no
limit on a crack's points, and the server accepts it.

```python
import json
plate = {"date": "1900-01-01", "ra": 0, "dec": 90, "width_mm": 250, "height_mm": 200,
         "arcsec_per_mm": 60, "limiting_magnitude": 15}
crack = [{"x": i / 200, "y": 120} for i in range(50_000)]
json.dump([{"id": "a", **plate}, {"id": "b", **plate, "cracks": [crack]}], open("c.json", "w"))
```

Start with `STET_MEMORY=64M`, and connect until the server is full, which takes 50 callers. Each
sends `TARGET 0 90 0 0 12`, `SEARCH` and `ADD a`. Then all send `BROWSE b` at once, and read promptly.

- **The right answer:** all 50 get `OK plate 2 of 2`, as they do if they take turns. The server "takes
  no more callers than it can be sure to answer" (NOTES.md), and by rule 7 other callers can't cost
  me my order.
- **What the program did:** in three runs, 16 to 18 connections were reset with no `ERR` line, and
  their orders were gone. The log said `task stopped: Memory`.

It takes a busy server and a very detailed plate, such as software might trace from a scan. At 64 MB,
25,000 points did no harm, 35,000 ended 14 calls, and 20,000 separate chips ended 28. At 512 MB,
100,000 points ended 273 calls of 409. Callers who didn't browse that plate weren't seen to suffer.

### Bug 2 (minor): a bad record isn't identified if the catalog is on one line

In the sample, change the date of `R-2960` to `1975-06-31`, and save it with Python's `json.dump`,
which writes one line, as most exporters do.

- **The right answer:** a message that leads to that record, since the server "won't start on a bad
  record or a repeated id, and says which" (README.md).
- **What the program did:** it exited with 2 and
  `error: "plates.json":1: date must be a date, such as 2026-01-02`, which has no id, position or value.

With 500,000 plates and one bad point, all that it says after the file's name is
`1: has a crack that is off the glass`. If the file has line breaks, the line that it gives is right.

### More on the rounding bug: the star needn't be at the center

Take two plates like `a` in the first review, both centered on 1.5, 41.69. The older is dated
1900-01-01, and the other 1900-06-01 with `"rotation": 180`, as after a telescope's flip. A star with
no drift is equally far from an edge on both, so the older should win (NOTES.md). But
`TARGET 1.7 41.99 0 0 9`, `SEARCH`, `QUOTA 1` and `FILL` chose the later, as did 141 of 500 random
positions. README.md warns of this, but a cure for the center alone would miss it.

### For the owner to decide

1. **After a refused `TARGET`, a script gets the previous star's plates.** On the sample, after the
   ticket's `TARGET` and `SEARCH`, send `TARGET 10 20 0 0 99`, `SEARCH` and `FILL` together. The first
   is `ERR bad_value`, and the others are `OK`, for Barnard's Star. `FILL` does print that target, but
   `SEARCH` and `LIST` don't. A refused command is meant to change nothing.
2. **One stray byte cuts the 30 minutes of silence to one.** A telnet keepalive (bytes FF F1) or a
   lone CR counts as the middle of a line. After 60 s the call got `ERR idle`, and its order was lost.
3. **A client that writes a very long script before it reads is cut off.** 200,000 `DROP`s took
   0.3 s, but 500,000 stalled for a minute, and the connection was reset. This is the limit on unread
   replies, though NOTES.md gives that only for a long one.
4. **Drops can't be seen.** `LIST` and `BROWSE` show a dropped plate like any other, so a caller who
   drops the wrong one has no way to look up which `FILL` is leaving out.

### What else was tried, with nothing wrong

- The timeouts, on the real clock. An order outlasted 29 minutes of silence, and a command typed at
  one key in 50 s. 30 minutes got `ERR idle`.
- Starting on 500,000 plates with 32 to 512 MB, compact, indented or all cracked. It either started
  or said that memory was too little. With no `STET_MEMORY`, 300 callers searched and filled at once,
  and so did a full server's 206 with 2 GB.
- 31 callers sending 10,000 random commands for 150 s on a full server, and bursts of 600 scripts,
  200 at a time. Each script was answered in full or told `ERR busy` at the start. A caller with
  5,000 `FILL`s waiting held up another's by under 0.2 s.
- SIGTERM and SIGINT with 31 `FILL`s waiting. Each got its order, and then `ERR shutdown`.
- 27 odd records, with nulls, wrong types, malformed points and cracks of no length, and 2,000 plates
  with 2,000 crack points each.
- Pasted text (a byte order mark, tabs, no-break spaces, a Unicode minus), telnet's opening bytes,
  misplaced signs in angles, and pages at the ends of the 64-bit range.
