# Notes

## Open questions
None.

## Rules that must always hold
1. A search finds every plate that had my star on it on the plate's own date, and was sensitive
   enough to show it, and finds no other. That holds at the poles and across 0h too, and after `MAG`
   just as after a new `TARGET` and `SEARCH`.
2. The spot that I'm given is where the star is on the glass, and its distances from the edges and
   the cracks are true.
3. I'm shown exactly the found plates that meet all my conditions, so with none I'm shown them all.
   A star exactly C mm clear passes `FILTER clear C`, for any C of up to six decimals.
4. My order never has the same plate twice or more plates than its quota, and only has plates that
   were found for my present target, at its present magnitude.
5. Once I change the target with `TARGET`, nothing from the earlier one is left.
6. `FILL` keeps the plates that are in my order, and chooses only usable ones, which pass my filter
   and which I haven't dropped. It leaves no place empty that a usable plate could take.
7. `FILL` never gives a year a second plate while a year with a usable plate has none. A plate in my
   order counts toward its year, whether or not it passes.
8. `UNFILL` leaves exactly the plates that I added and haven't since dropped.
9. Changing the filter never changes my order or my drops.
10. `MAG` never changes the star's position, drift or epoch, or my quota or my filter's conditions.
    It names exactly the plates that it takes out of my order, or else exactly those that make it
    refuse.
11. Nothing that another caller sends changes my results or my order. Everyone who is let in is
    answered, whatever plates the others browse.

## Other rules
These are the ones that neither SPEC.md nor README.md gives.

### The sky and the glass
- The camera is ideal, and there's no radial velocity. A plate is a flat (gnomonic) picture of the
  sky, with no lens distortion, and a star moves in a straight line, with no parallax. For Barnard's
  Star, the worst case, leaving out radial velocity is about 7 arcseconds in 1894.
- Old logbook coordinates aren't precessed here, so the archive has to supply J2000 centers.
- A plate is taken to be exposed at noon UTC on its date.
- At a pole, the right ascension that's given says which way north and east are, for a drift and for
  a plate's rotation.
- Magnitudes are compared as given, with no correction for the emulsion's color.
- A crack only marks a plate. The plate still covered the star, so it's found.

### Searching, filtering and browsing
- An accepted `TARGET` clears the caller's work, drops included, even if it names the same star.
- A second `SEARCH` reports all the plates that were found, whatever the filter.
- Plates of one date are listed by id in ASCII order, so `B10` comes before `B2`.
- A depth that is halfway between two thousandths rounds up, and the filter's bound isn't rounded.
- A year in `FILTER dates` is exactly four digits.
- A caller whose browsed plate leaves the list is no longer browsing, even after the change of
  filter or magnitude is undone.
- Browsing stops at each end of the list. It prints every point of a plate's cracks, and lists the
  cracks from nearest to farthest, by their unrounded distances.

### The order
- `FILL` gives each calendar year one plate, then each a second, and so on. It takes a marked plate
  before it skips a year's turn.
- Where there's no room for every year, `FILL` picks those that span the longest time, and then have
  the most even gaps, counting the plates already in the order, passing or not. With one place in an
  empty order, it picks the oldest year.
- A plate needn't be in the order to be dropped, and `ADD` undoes a drop. A drop outlasts every
  `MAG`, even one that doesn't find the plate.
- `ADD` of a plate that `FILL` chose makes it an added plate, even in a full order.
- A `QUOTA` below the number of plates in the order is refused.

### The call
- There are no accounts. Anyone who can reach the port may search, and nothing limits how many
  orders one person makes. One address may hold every place on the server.
- A full server tells a newcomer `ERR busy` and hangs up. It never ends a call that has sent a
  whole line to make room, but it may end one that hasn't, after 5 s or sooner in a flood.
- Commands and `FILTER`'s words may be in either case, but a plate's id has to match exactly. The
  ranges of a target's numbers are in `HELP`.
- An unknown command doesn't end the call, but a line of over 1,024 bytes does.
- A call ends after 30 minutes of silence, or a minute of it in the middle of a line. Any byte, even
  a telnet keepalive, begins a line, and so starts the one-minute limit.
- A call ends after a minute of leaving a long reply unread. That limit also ends a very long script
  that is written before any reply is read.
- A last line with no line ending isn't carried out, and gets no reply.

### The catalog
- A bad record is reported before a repeated id.
- A message about the catalog puts an id in quotes if it's 64 characters long or has any but
  letters, digits and `- _ . : /`, and writes `"` as `\x22` and `\` as `\x5c`.
