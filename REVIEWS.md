# Reviews

## 2027-01-09, at 4300c0a (after MAG)

One minor bug was found. None was found in `MAG`.

### Bug: a star at a plate's exact center can miss an inclusive bound, or lose a tie

Start with this catalog, and send `TARGET 10 20 0 0 9` and `SEARCH`. The star has no drift and is at
each plate's center, so it's exactly 50 mm from every edge, and 3 mm from the chip in `c`.

```json
[
  {"id": "a", "date": "1900-01-01", "ra": 10, "dec": 20, "width_mm": 100, "height_mm": 100, "arcsec_per_mm": 60, "limiting_magnitude": 15},
  {"id": "b", "date": "1900-06-01", "ra": 10, "dec": 20, "width_mm": 100, "height_mm": 100, "arcsec_per_mm": 600, "limiting_magnitude": 15},
  {"id": "c", "date": "1901-01-01", "ra": 10, "dec": 20, "width_mm": 100, "height_mm": 100, "arcsec_per_mm": 60, "limiting_magnitude": 15, "cracks": [[{"x": 50, "y": 53}]]}
]
```

| Then send, in turn | The right answer, and why | What the program did |
|-|-|-|
| `BROWSE c` | No mark, since `near_crack` is for less than 3 mm (README.md) | `near_crack`, with `crack distance=3.00` |
| `QUOTA 1`, `FILL` | `a`, since a tie goes to the oldest (NOTES.md) | It chose `b` |
| `FILTER clear 50` | `OK passing 2 of 3`, since bounds are inclusive (README.md) | `OK passing 0 of 3`. With 49.999999999, two pass |
| `FILTER clear 3` | `OK passing 3 of 3`, likewise | `OK passing 2 of 3` |

It takes a distance that is exactly on a bound or tied, as when a caller gives the position that the
plates were centered on. Then it's common: of 500 plates of 127 by 102 mm with random centers, 263
failed `FILTER clear 51` for a star at their own center. README.md had warned of rounding only for
whether a star at the edge is on the glass.

### For the owner to decide

These are as README.md and NOTES.md describe, but each was seen, and could hurt a caller.

1. **A mistyped `MAG` can empty an order without saying so.** On the sample, after the ticket's
   `TARGET` and `SEARCH`, send `QUOTA 4`, `FILTER scale 10`, `FILL`, `FILTER off`, `MAG 19` and
   `MAG 9.5`. Both `MAG`s reply `OK found …`, and the order has gone from 4 plates to none. A new
   `FILL` brings back only two of the four. This is the open question in NOTES.md.
2. **`ERR too_faint` doesn't say which plate to drop,** and `ORDER` doesn't mark the added ones.
   After `ADD B-1187`, `QUOTA 20` and `FILL`, `MAG 15` is refused. Three ordered plates have limits
   below 15, and only one is in the way. A caller who drops all three keeps the other two out of
   every later `FILL`.
3. **One stranger can hold every place.** With 500,000 plates and 512 MB, 31 connections from one
   address each sent a blank line, and a newcomer got `ERR busy`. By NOTES.md, a line every 30
   minutes keeps those places.
4. **Sending the same `TARGET` again erases the order,** with only `OK target set` for a reply.

### What else was tried, with nothing wrong

- 90,000 random commands on 300 catalogs, against a separate model that used spherical trigonometry
  and tried every choice of years. They took in both poles, 0h, rotations, cracks, tied dates, and
  `MAG` among filters, browsing, drops, `FILL` and `UNFILL`.
- Odd numbers, angles and dates, bytes that aren't UTF-8, lines of 1,024 and 1,025 bytes, a
  half-closed connection, a last line with no ending, HTTP, and the server's replies sent back to it.
- A star 1e-10 degrees inside and outside an edge. Exactly on it, rounding decides, as README.md says.
- Catalogs that were empty, cut short, doubled, nested, reached by a link or overwritten while in
  use, or had a byte order mark, a repeated id, or a misspelled or repeated field. A stop and restart.
- Full servers of 31, 42 and 78 callers on 263,000 to 525,000 plates, all sending `MAG`, `FILTER` and
  `FILL` at once. Everyone was answered, within 11 s. Callers that hung up during a job freed their
  places, and 100,000 `BROWSE`s sent at once held up nobody else.
- `MAG` took 0.09 s on 500,000 plates, and 0.5 s on 3,000,000.
