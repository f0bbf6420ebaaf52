# Notes

## Open questions
None.

## Rules that must always hold
1. A search finds every plate that had my star on it on the plate's own date, and was sensitive
   enough to show it, and finds no other. That holds at the poles and across 0h too.
2. The spot that I'm given is where the star is on the glass, and its distances from the edges and
   the cracks are true.
3. My order never has the same plate twice, and never has more plates than its quota.
4. My order only has plates that were found for my present target, at its present magnitude. Once I
   change the target with `TARGET`, nothing from the earlier one is left.
5. When the server fills my order, it keeps the plates that are there, leaves out those that I
   dropped, and leaves no place empty that a usable plate could take. A plate is usable if it passes
   my filter and I haven't dropped it.
6. The server never gives a year a second plate while a year with a usable plate has none. A plate
   in my order counts toward its year, whether or not it passes.
7. Nothing that another caller sends changes my results or my order.
8. I'm shown exactly the found plates that meet all my conditions, and `FILL` chooses no other.
9. Changing the filter never changes my order or my drops, and removing it brings back every found
   plate.
10. `UNFILL` leaves exactly the plates that I added and haven't since dropped.
11. After `MAG`, the found plates are exactly those that a new `TARGET` and `SEARCH` with that
    magnitude would find.
12. `MAG` never changes the star's position, drift or epoch, or my quota or my filter's conditions.
13. Everyone who is let in is answered, whatever plates the others browse.
14. `MAG` names exactly the plates that it takes out of my order, or else exactly those that make it
    refuse.
15. A star exactly C mm clear passes `FILTER clear C`, for any C of up to six decimals.

## Other rules
The owner has made these decisions:
- **Callers set the quota,** up to 1,000 plates. There are no accounts, so nothing limits how many
  orders one person makes.
- **Orders aren't saved.** An order lasts as long as its connection, and the caller passes the
  printed order to the archivist.
- **Centers come from a J2000 catalog,** which the archive supplies and which is read once at the
  start. Old logbook coordinates aren't precessed here.
- **The camera is ideal, and there's no radial velocity.** A plate is a flat (gnomonic) picture of
  the sky, with no lens distortion, and a star moves in a straight line, with no parallax. For
  Barnard's Star, the worst case, leaving out radial velocity is about 7 arcseconds in 1894.
- **A crack only marks a plate.** The plate still covered the star, so it's found, and the server
  prefers a sounder plate of the same year.
- **Memory is allowed for the worst case,** in which every search finds every plate, and every
  caller browses the most cracked one. The server takes no more callers than it can be sure to
  answer, and `BROWSE` prints every point.
- **`MAG` takes out only what `FILL` chose.** Such a plate leaves the order, undropped, when it's no
  longer found. One that the caller added makes `MAG` refuse.

The rest are details:
- A star that is exactly on a plate's edge is covered, and one exactly at its limiting magnitude is
  shown. Magnitudes are compared as given, with no correction for the emulsion's color.
- A plate is taken to be exposed at noon UTC on its date. Plates of one date are listed by id, in
  ASCII order, so `B10` comes before `B2`.
- Every accepted `TARGET` clears the results, the filter, the order and the dropped plates, and puts
  the quota back to 10, even if it names the same star. A refused command changes nothing.
- A second `SEARCH` for the same target keeps the filter, the order and the place in browsing, and
  reports all the plates that were found.
- `MAG` chooses no plates for the order. One that it took out doesn't come back by itself if a later
  `MAG` finds it again.
- A drop outlasts every `MAG`, even one that doesn't find the plate.
- A `MAG` with the magnitude that's already set succeeds, and changes nothing.
- A filter's bounds are inclusive. A plate's depth is rounded to the nearest thousandth before it's
  compared, and a half rounds up. The bound isn't rounded.
- A year in `FILTER dates` is exactly four digits.
- When the filter or the magnitude changes, the caller stays on the browsed plate if it's still
  listed. Otherwise they are no longer browsing, even after the change is undone.
- `BROWSE` of a found plate that doesn't pass is `ERR filtered`, even when no plate passes.
- `FILL` gives each calendar year one plate, then each a second, and so on. Where there's no room
  for every year, it picks those that span the longest time, and then have the most even gaps,
  counting the plates already in the order, passing or not. With one place in an empty order, it
  picks the oldest year.
- Within a year, `FILL` prefers a plate with no mark, then a deeper one, then the one where the star
  is farthest from an edge, and then the oldest. It takes a marked plate before it skips a year's
  turn.
- `ADD` and `DROP` by id work on any found plate, passing or not. A plate needn't be in the order to
  be dropped, and `ADD` undoes a drop.
- `ADD` of a plate that `FILL` chose makes it an added plate, even in a full order.
- `UNFILL` drops nothing, so a later `FILL` may choose the same plates again.
- A `QUOTA` below the number of plates in the order is refused.
- Browsing stops at each end of the list, and lists a plate's cracks from nearest to farthest,
  by their unrounded distances.
- At a pole, the right ascension that's given says which way north and east are, for a drift and for
  a plate's rotation.
- Commands and `FILTER`'s words may be in either case, but a plate's id has to match exactly.
- An unknown command doesn't end the call. A line of over 1,024 bytes does, and so do 30 minutes of
  silence, a minute of it in the middle of a line, or a minute of leaving a long reply unread.
- A last line with no line ending isn't carried out, and gets no reply.
- A full server tells a newcomer `ERR busy` and hangs up. It never ends a call that has sent a
  whole line to make room, but it may end one that hasn't, after 5 s or sooner in a flood.
- A `SEARCH`, a `MAG`, a `FILL` or a change of filter that is interrupted changes nothing.
- A message about the catalog puts an id in quotes if it's 64 characters long or has any but
  letters, digits and `- _ . : /`, and writes `"` as `\x22` and `\` as `\x5c`.
- Anyone who can reach the port may search. The ranges of a target's numbers are in `HELP`.
