# Old Sky Plate Finder

This is a TCP server for an archive of glass photographs of the sky. An astronomer gives it a star's
position, drift and brightness, and it finds the plates that showed the star, each on its own date.
It says where to look on each one, and builds an order of plates to scan that is spread across the
years.

## Finding a star and ordering its plates

Build the server, and start it on the sample catalog, whose plates are invented.

    stet build
    tmp/main --listen 127.0.0.1:7070 --catalog sample/plates.json

In another terminal, connect with any line client, such as `nc 127.0.0.1 7070`, and type the lines
that are marked `>`, without the mark. This call finds Barnard's Star, rules out a plate that has a
crack beside the star, and has the server choose four others. The later examples carry on from it.

```dialogue
OK Old Sky Plate Finder, 17 plates. Send HELP for the commands
> TARGET 17:57:48.5 +04:41:36 -802 10362 9.5
target ra=269.452083 dec=4.693333 pmra=-802 pmdec=10362 mag=9.5 epoch=2000
OK target set
> SEARCH
OK found 11 plates, 1894-08-24 to 1987-07-19
> BROWSE B-1180
plate B-1180 1904-06-11 x=81.98 y=145.48 limit=14 scale=179 near_crack
star ra=269.473434 dec=4.418292
edges left=81.98 right=121.02 bottom=145.48 top=108.52
crack distance=1.01 path=0.00,140.00;82.00,146.50;203.00,171.00
OK plate 2 of 11
> DROP
OK order has 0 of 10 plates
> QUOTA 4
OK order has 0 of 4 plates
> FILL
target ra=269.452083 dec=4.693333 pmra=-802 pmdec=10362 mag=9.5 epoch=2000
plate B-0412 1894-08-24 x=112.02 y=114.74 limit=13.5 scale=179
plate R-0310 1919-06-18 x=63.47 y=55.15 limit=15 scale=10
plate R-1422 1950-07-08 x=65.96 y=87.32 limit=16 scale=10
plate S-2208 1987-07-19 x=207.15 y=159.63 limit=21 scale=67.1
OK order has 4 of 4 plates
```

The server doesn't save an order, so pass the printed one to the archivist before you hang up.

**Naming the star.** `ra` and `dec` are ICRS (J2000), in degrees or as `h:m:s` and `d:m:s`, at the
year `epoch` (2000 if left out). The drifts `pmra` and `pmdec` are in milliarcseconds a year, and
`pmra` has cos(dec) in it, as Gaia's does. `mag` is the expected magnitude, from -30 to 30.

**Where to look.** `x` and `y` are millimeters from the plate's left and bottom edges, with the plate
held so that the sky isn't mirrored: if north is up, east is to the left. `near_edge` and
`near_crack` mark a star that is less than 3 mm from one. `limit` is the faintest magnitude that the
plate shows, and `scale` is its arcseconds per millimeter.

**How the server chooses.** `FILL` keeps the plates that are in the order, and spreads the rest
across the years. Within a year, it prefers a plate with no mark, then a deeper one, then the one
where the star is farthest from an edge, and then the oldest.

## The commands

Every reply ends with a line that begins with `OK`, or with `ERR` and a code. A command that gets
`ERR` changes nothing.

| Command | What it does |
|-|-|
| `TARGET ra dec pmra pmdec mag [epoch]` | Sets the star, clears the earlier results, filter and order, and resets the quota |
| `SEARCH` | Finds the plates that covered the star, edges included, and were sensitive enough |
| `LIST [page]` | Lists them by date and then by id, 20 to a page |
| `BROWSE [plate]`, `NEXT`, `PREV` | Shows one, with the star's distance from each edge and crack |
| `QUOTA count` | Sets how many plates the order may have, from 1 to 1000. It starts at 10 |
| `ADD [plate]`, `DROP [plate]` | Puts a plate in the order, or keeps it out. The default is the one being browsed |
| `FILL` | Fills the rest of the order, and prints it |
| `UNFILL` | Takes out every plate that a `FILL` chose, without dropping it. To keep one, `ADD` it first |
| `ORDER` | Prints the order |
| `FILTER [kind value]` | [Narrows the list](#narrowing-the-list) |
| `MAG mag` | [Corrects the magnitude](#correcting-the-magnitude) |
| `HELP` | Lists the commands and their arguments |
| `QUIT` | Ends the call |

## Narrowing the list

`FILTER` sets one condition, in place of any earlier one of its kind. A found plate passes when it
meets them all, and the bounds are inclusive.

| Condition | A plate passes if |
|-|-|
| `FILTER dates FROM TO` | its date is in that range. Each bound is a date, as `1934-12-13`, or a whole year, from 1800 to 2200 |
| `FILTER depth D` | its limit less the star's magnitude, to the nearest thousandth, is at least D, from 0 to 60 |
| `FILTER scale S` | it has at most S arcseconds per millimeter, from 0.01 to 100000 |
| `FILTER clear C` | the star is at least C millimeters from every edge and crack, from 0 to 10000 |

`FILTER scale off`, and likewise for each kind, removes one condition, and `FILTER off` removes them
all. `FILTER` alone changes nothing. Each form replies with the conditions and the count.

```dialogue
> FILTER dates 1904-07-02 1938
filter dates=1904-07-02..1938-12-31
OK passing 6 of 11
> FILTER scale 60
filter dates=1904-07-02..1938-12-31 scale=60
OK passing 5 of 11
```

`LIST`, `BROWSE`, `NEXT` and `PREV` see only the plates that pass, and `FILL` chooses no other. You
stay on the browsed plate if it still passes. `BROWSE` of a found plate that doesn't pass is
`ERR filtered`, but `ADD` and `DROP` take its id. Plates that are in the order stay there and count
toward their years, passing or not. To choose again under a new filter, send `UNFILL` and then
`FILL`.

## Correcting the magnitude

After a search, `MAG` sets the star's expected magnitude, and finds the plates that a new `TARGET`
and `SEARCH` would. You keep your quota, your filter's conditions and your drops, and you stay on
the browsed plate if it's still listed. `FILTER depth` then measures from the new magnitude. Giving
the magnitude that's already set changes nothing.

`MAG` puts no plate in the order, but you can `ADD` a newly found one, and a later `FILL` may choose
it. An order only has plates that were found, so a fainter magnitude can rule out some of yours:
- One that you added is never taken out for you. `MAG` gets `ERR too_faint` until you `DROP` each
  added plate whose `limit` is below the new magnitude. The line ends with their ids, oldest first.
- One that `FILL` chose leaves the order, without being dropped. The reply has a `removed` line for
  each, oldest first.

```dialogue
> ADD R-0310
OK order has 4 of 4 plates
> MAG 15.5
ERR too_faint first DROP the added plates whose limit is below that magnitude: R-0310
> MAG 15
target ra=269.452083 dec=4.693333 pmra=-802 pmdec=10362 mag=15 epoch=2000
removed B-0412
OK found 8 plates, 1916-05-27 to 1987-07-19
> QUIT
OK goodbye
```

## The catalog

The catalog is a JSON list of plates, like [sample/plates.json](sample/plates.json), and is read
once, at the start. Each plate has these fields.

| Field | Meaning |
|-|-|
| `id` | 1 to 64 ASCII characters, with no spaces |
| `date` | The date of the exposure, as `1904-06-11`, in the years 1800 to 2200 |
| `ra`, `dec` | The plate's center, in ICRS degrees |
| `width_mm`, `height_mm`, `arcsec_per_mm` | Its size and scale |
| `limiting_magnitude` | The faintest star that it shows |
| `rotation` | Optional. Which way its top faces, in degrees from north through east |
| `cracks` | Optional. Each is a list of `{"x": …, "y": …}` points, measured as a star's `x` and `y` are. One point is a chip |

The server won't start on a bad record or a repeated id, and exits with 2. It names the repeated id,
or the first bad record, by its position from 1 and its id if that's valid, and then gives the line
and the reason:

    error: --catalog: record 12 (id R-2960): "plates.json":1: date must be a date, such as 2026-01-02

Finding the record takes a second read, so a catalog that comes through a pipe gets only the line
and the reason.

## Memory

The server lets in only as many callers as it could answer if every search found every plate, and
they all browsed the most cracked one. It goes by `STET_MEMORY`, or else the container's or the
machine's memory, and won't start if it couldn't answer even one. With 500,000 plates, 512 MB takes
20 to 30 callers, and it won't start with less than about 300 MB.

Up to 100 crack points on each plate cost no places. With one crack of 100,000 points, a small
catalog takes about 60 callers in 512 MB, where it would take about 400 without.

## Exact distances

The star's distance from an edge or a crack is rounded to the nearest millionth of a millimeter
before it's compared: for the marks, for `FILTER clear`, and for `FILL`'s choice within a year. A
distance that is halfway between two millionths may go to either. The filter's bound isn't rounded,
so a star exactly C mm clear passes `FILTER clear C` for any C of up to six decimals. Printed
numbers and the search don't use this rounding, so a search may still miss a star that is exactly on
the edge of the glass.

## What's proved

`stet prove` checks the proofs. They cover what each command does to your target, results and order,
once its line has been read, by the rules in [src/rules.stet](src/rules.stet). These hold for every
command that gets an answer:
- An order never has a plate twice or more plates than its quota, and only has plates that were
  found for its target.
- A new target leaves no results, and its search begins with no filter, an empty order and a quota
  of 10. No other command changes the star's position, drift or epoch, and only `MAG` changes its
  magnitude.
- A command gets `ERR` just when the rules refuse it, and then it changes nothing. The one other
  case is a `SEARCH`, `MAG`, `FILTER` or `FILL` that is interrupted, which gets `ERR busy` and
  changes nothing either.
- A search keeps exactly the plates that are sensitive enough and have the star's spot on the glass.
  A second search changes nothing.
- The list, which is also what you browse, has exactly the found plates that meet all your
  conditions. Each is there once, by date and then by id, and on one page.
- `FILTER` changes just the conditions that it names, and never the order or the drops. You stay on
  the browsed plate just when it still passes.
- `MAG` finds, keeps, takes out and refuses just what [its section](#correcting-the-magnitude) says.
  Its reply is made from exactly the plates that it takes out, or that make it refuse.
- `ADD`, `DROP`, `QUOTA`, `BROWSE`, `NEXT` and `PREV` make their one change, and no other. `LIST`,
  `ORDER` and `HELP` make none.
- `FILL` keeps the plates that are in the order, and chooses only usable ones, which pass and aren't
  dropped. It leaves no place empty that a usable plate could take, and gives no year a second plate
  while a year with a usable plate has none. Within a year, it takes the best ranked usable plates,
  and the oldest of a tie.
- `UNFILL` leaves exactly the plates that you added and haven't since dropped, and changes nothing
  else.
- Carrying out a command reaches nothing that callers share and can change.

It's also proved that the catalog keeps every plate that was read, unless two have the same id, and
that the memory allowed for calls and their work adds up to no more than two thirds of the limit.

## What's only tested

`stet test --scripts` runs the tests. None of the following is proved.
- The measurements that the proved rules use are only tested. The star's motion and its spot on the
  glass are compared with separate spherical trigonometry, including at the poles and across 0h, and
  the distance to a crack with a search along it. The distances to the edges, the marks, and a
  plate's depth and rank are tried on cases worked by hand, and the rounding on exact bounds and
  ties all over the sky.
- Tests check that the years take turns for their third and later plates, and that the chosen years
  are as evenly spaced as they can be, by trying every choice.
- Tests check how commands and the catalog's file are read, how a bad record is named, and that a
  line that isn't understood changes nothing.
- Tests check the text of replies, including the examples of a call above. That takes in the plates
  of a printed order or page, the ids that `MAG` prints, and the count and dates of a search.
- Tests check that each line gets its reply, that the timeouts work, that a full server turns a
  newcomer away and keeps a slow typist, and that callers don't affect each other.
- Tests check that a command gets `ERR busy` only if it's interrupted, and that otherwise its
  result, which is worked out on another thread, is kept for your next command. The interruption is
  tested without a connection.
- Tests check that the memory that's allowed is enough, even to browse a finely cracked plate, and
  that the server keeps to it.
- A test runs 500,000 plates that all show the star. A search or a filter then takes about 0.1 s, a
  `MAG` as long as the two together, and a fill 0.4 s.

Ranges of numbers are checked as they come in. Arithmetic and indexes are checked at run time where
they aren't proved safe, as are a few assumptions of `FILL`'s. A failure there would end only that
call, and it isn't proved that none can happen.
