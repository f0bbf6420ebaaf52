import ./helpers { plate_at, star }

// Few plates and targets, so that random steps often meet. Plates 0 to 4 show the star at 0h, and 5
// and 6 show the one at the pole.
type Number = Int where 0 <= it <= 6
type SmallQuota = Int where 1 <= it <= 6
type Step = retarget(at_pole: Bool) | quota(SmallQuota) | add(Number) | drop(Number) | fill | unfill

fn small_catalog() -> Frozen<Catalog> {
  years = [1900, 1900, 1920, 1950, 1950, 1910, 1930]
  plates = List.filled_by(7, n => {
    plate_at(359.5, if n < 5 { 0.0 } else { 89.5 }, "{years[n]}-01-01", "{n}")
  })

  Frozen.of(Catalog.new(plates))
}

// What a caller would note down from the replies.
type Model {
  found: List<Int>,
  quota: Int = 10,
  ordered: List<Int> = [],
  filled: List<Int> = [],  // those in the order that are there by a fill's choice
  dropped: List<Int> = [],
}

fn Session.retarget(edit self, at_pole: Bool) -> Model {
  _ = @answer(:target(star(0.0, if at_pole { 90.0 } else { 0.0 })))
  expect @answer(:order).starts_with("ERR no_search")
  _ = @answer(:search)
  Model { found: if at_pole { [5, 6] } else { [0, 1, 2, 3, 4] } }
}

fn Session.accepts(edit self, command: Command) -> Bool { not @answer(command).starts_with("ERR") }

fn Session.printed_order(edit self) -> List<Int> {
  @answer(:order).lines().filter_map(line => (try line.strip_prefix("plate ")).cut(' ').0.to_int())
}

test "the printed order agrees with a plain list" (steps: List<Step>) {
  var session = Session.new(small_catalog())
  var model = session.retarget(false)
  for step in steps {
    match step {
      :retarget(at_pole) => model = session.retarget(at_pole)
      :quota(quota) => {
        fits = model.ordered.size <= quota
        expect session.accepts(:quota(quota)) == fits
        if fits { model.quota = quota }
      }
      :add(n) => {
        fits = model.found.has(n) and not model.ordered.has(n) and model.ordered.size < model.quota
        expect session.accepts(:add("{n}")) == (fits or model.filled.has(n))
        model.filled.retain(other => other != n)
        if fits {
          model.ordered.push(n)
          model.dropped.retain(other => other != n)
        }
      }
      :drop(n) => {
        expect session.accepts(:drop("{n}")) == model.found.has(n)
        model.ordered.retain(other => other != n)
        model.filled.retain(other => other != n)
        model.dropped.push(n)
      }
      :fill => {
        expect session.accepts(:fill)
        usable = model.found.filter(n => not model.dropped.has(n))
        chosen = usable.filter(n => session.printed_order().has(n))
        expect chosen.size == min(model.quota, usable.size)
        expect model.ordered.all(n => chosen.has(n))
        model.filled += chosen.filter(n => not model.ordered.has(n))
        model.ordered = chosen
      }
      :unfill => {
        expect session.accepts(:unfill)
        model.ordered.retain(n => not model.filled.has(n))
        model.filled.clear()
      }
    }

    expect session.printed_order().sorted() == model.ordered.sorted()
  }
}
