# Notes

## Open questions
- **Who sets an order's quota?** The spec doesn't say. The caller does, up to 1,000 plates. There
  are no accounts, so nothing limits how many orders one person makes.
- **Does the archive keep an order?** The spec has no step that submits one. An order lasts as long
  as its connection, and the caller passes the printed order to the archivist.
- **Where do the plates come from?** From a JSON catalog that the archive supplies, which is read
  once at the start. Its centers have to be ICRS (J2000), since old logbook coordinates aren't
  precessed here.
- **Is an ideal camera close enough?** A plate is taken to be a flat (gnomonic) picture of the sky,
  with no lens distortion. A star moves in a straight line, with no parallax or radial velocity.
  For Barnard's Star, the worst case, leaving out radial velocity is about 7 arcseconds in 1894.
- **Does a crack through the star rule a plate out?** No. The plate still covered the star, so it's
  found and marked, and the server prefers a sounder plate of the same year.
- **Should the server take more callers than it can be sure to answer?** It doesn't. It allows
  memory for every search to find every plate, though most find few. It could let in more, and
  refuse a large `SEARCH` or `FILL` when memory is short.

## Rules that must always hold
1. A search finds every plate that had my star on it on the plate's own date, and was sensitive
   enough to show it, and finds no other. That holds at the poles and across 0h too.
2. The spot that I'm given is where the star is on the glass, and its distances from the edges and
   the cracks are true.
3. My order never has the same plate twice, and never has more plates than its quota.
4. My order only has plates that were found for my present target. Once I change the target, nothing
   from the earlier one is left.
5. When the server fills my order, it keeps the plates that I added, leaves out those that I
   dropped, and leaves no place empty that a plate could take.
6. The server never gives a year a second plate while a year with a usable plate has none.
7. Nothing that another caller sends changes my results or my order.

## Other rules
- A star that is exactly on a plate's edge is covered, and one exactly at its limiting magnitude is
  shown. Magnitudes are compared as given, with no correction for the emulsion's color.
- A plate is taken to be exposed at noon UTC on its date. Plates of one date are listed by id, in
  ASCII order, so `B10` comes before `B2`.
- Every accepted `TARGET` clears the results, the order and the dropped plates, and puts the quota
  back to 10, even if it names the same star. A refused command changes nothing.
- A second `SEARCH` for the same target keeps the order and the place in browsing.
- `FILL` gives each calendar year one plate, then each a second, and so on. Where there's no room for
  every year, it picks those that span the longest time, and then have the most even gaps, counting
  the plates already in the order. With one place in an empty order, it picks the oldest year.
- Within a year, `FILL` prefers a plate with no mark, then a deeper one, then the one where the star
  is farthest from an edge, and then the oldest. It takes a marked plate before it skips a year's turn.
- `DROP` works on any found plate, in the order or not. `ADD` undoes it.
- A `QUOTA` below the number of plates in the order is refused.
- Browsing stops at each end of the list, and lists a plate's cracks from nearest to farthest.
- At a pole, the right ascension that's given says which way north and east are, for a drift and for
  a plate's rotation.
- Commands may be in either case, but a plate's id has to match exactly.
- An unknown command doesn't end the call. A line of over 1,024 bytes does, and so do 30 minutes of
  silence, a minute of it in the middle of a line, or a minute of leaving a long reply unread.
- A last line with no line ending isn't carried out, and gets no reply.
- A full server tells a newcomer `ERR busy` and hangs up. It never ends a call that has sent a
  whole line to make room, but it may end one that hasn't, after 5 s or sooner in a flood.
- A `SEARCH` or `FILL` that is interrupted changes nothing.
- Anyone who can reach the port may search. The ranges of a target's numbers are in `HELP`.
