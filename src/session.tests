import ./filter { Change, Dates }
import ./helpers { date, plate_at, star }
import ./plate { Plate }

// Few plates and targets, so that random steps often meet. Plates 0 to 4 show the star at 0h, and 5
// and 6 show the one at the pole.
type Number = Int where 0 <= it <= 6
type SmallQuota = Int where 1 <= it <= 6
type WholeMagnitude = Int where 9 <= it <= 16
type Kind = dates | depth | scale | clear

type Step =
  | retarget(at_pole: Bool)
  | magnitude(WholeMagnitude)
  | quota(SmallQuota)
  | add(Number)
  | drop(Number)
  | fill
  | unfill
  | require_kind(Kind)
  | remove_kind(Kind)
  | filter_off
  | browse(Number)

const years = [1900, 1900, 1920, 1950, 1950, 1910, 1930]
const limits = [15, 14, 15, 15, 15, 14, 15]

fn small_catalog() -> Frozen<Catalog> {
  plates = List.filled_by(7, n => Plate {
    ..plate_at(359.5, if n < 5 { 0.0 } else { 89.5 }, "{years[n]}-01-01", "{n}"),
    limiting_magnitude: F64(limits[n]),
    arcsec_per_mm: if n is 2 | 3 { 90.0 } else { 60.0 },
    height_mm: if n is 0 | 3 { 10.0 } else { 100.0 },
  })

  Frozen.of(Catalog.new(plates))
}

// The one condition of each kind that the steps set.
fn Kind.condition(self) -> Change {
  match self {
    :dates => :dates(Dates { first: date("1900-01-01"), last: date("1920-01-01") })
    :depth => :depth(5.0)
    :scale => :scale(60.0)
    :clear => :clear(6.0)
  }
}

fn Kind.removal(self) -> Change {
  match self {
    :dates => :dates(none)
    :depth => :depth(none)
    :scale => :scale(none)
    :clear => :clear(none)
  }
}

// Whether that condition rules out plate n for a star of this magnitude, as worked out by hand.
fn Kind.rules_out(self, n: Int, magnitude: Int) -> Bool {
  match self {
    :dates => n is 3 | 4 | 6
    :depth => limits[n] - magnitude < 5
    :scale => n is 2 | 3
    :clear => n is 0 | 3
  }
}

fn Step.commands(self) -> List<Command> {
  match self {
    :retarget(at_pole) => [:target(star(0.0, if at_pole { 90.0 } else { 0.0 })), :search]
    :magnitude(magnitude) => [:magnitude(F64(magnitude))]
    :quota(quota) => [:quota(quota)]
    :add(n) => [:add("{n}")]
    :drop(n) => [:drop("{n}")]
    :fill => [:fill]
    :unfill => [:unfill]
    :require_kind(kind) => [:filter(kind.condition())]
    :remove_kind(kind) => [:filter(kind.removal())]
    :filter_off => [:filter(:off)]
    :browse(n) => [:browse("{n}")]
  }
}

// What a caller would note down from the replies.
type Model {
  covering: List<Int>,
  magnitude: Int = 10,
  quota: Int = 10,
  ordered: List<Int> = [],
  filled: List<Int> = [],  // those in the order that are there by a fill's choice
  dropped: List<Int> = [],
  conditions: List<Kind> = [],
  browsed: Int? = none,
}

fn Model.after_search(at_pole: Bool) -> Model {
  Model { covering: if at_pole { [5, 6] } else { [0, 1, 2, 3, 4] } }
}

fn Model.found(self) -> List<Int> { @covering.filter(n => limits[n] >= @magnitude) }

fn Model.passing(self) -> List<Int> {
  @found().filter(n => not @conditions.any(kind => kind.rules_out(n, @magnitude)))
}

// It has just searched for the star at 0h.
fn searched_session() -> Session {
  var session = Session.new(small_catalog())
  expect session.follow(:retarget(false))
  session
}

// Sends the step's commands, and returns whether they were accepted.
fn Session.follow(edit self, step: Step) -> Bool {
  for command in step.commands() {
    if not @accepts(command) { return false }
    if command is :target(_) { expect @answer(:order).starts_with("ERR no_search") }
  }

  true
}

fn Session.accepts(edit self, command: Command) -> Bool { not @answer(command).starts_with("ERR") }

fn Session.printed(edit self, command: Command) -> List<Int> {
  @answer(command).lines().filter_map(line => (try line.strip_prefix("plate ")).cut(' ').0.to_int())
}

test "the printed order, list and browsing agree with plain lists" (steps: List<Step>) {
  var session = searched_session(), model = Model.after_search(at_pole: false)
  for step in steps {
    is_accepted = session.follow(step)
    match step {
      :retarget(at_pole) => {
        expect is_accepted
        model = Model.after_search(at_pole)
      }
      :magnitude(magnitude) => {
        keeps_added = model.ordered.all(n => model.filled.has(n) or limits[n] >= magnitude)
        expect is_accepted == keeps_added
        if keeps_added {
          model.magnitude = magnitude
          model.ordered.retain(n => limits[n] >= magnitude)
          model.filled.retain(n => limits[n] >= magnitude)
        }
      }
      :quota(quota) => {
        fits = model.ordered.size <= quota
        expect is_accepted == fits
        if fits { model.quota = quota }
      }
      :add(n) => {
        fits =
          model.found().has(n) and not model.ordered.has(n) and model.ordered.size < model.quota
        expect is_accepted == (fits or model.filled.has(n))
        model.filled.retain(other => other != n)
        if fits {
          model.ordered.push(n)
          model.dropped.retain(other => other != n)
        }
      }
      :drop(n) => {
        expect is_accepted == model.found().has(n)
        model.ordered.retain(other => other != n)
        model.filled.retain(other => other != n)
        if model.found().has(n) { model.dropped.push(n) }
      }
      :fill => {
        expect is_accepted
        usable = model.passing().filter(n => not model.dropped.has(n))
        allowed = model.found().filter(n => usable.has(n) or model.ordered.has(n))
        chosen = allowed.filter(n => session.printed(:order).has(n))
        expect chosen.size == min(model.quota, allowed.size)
        expect model.ordered.all(n => chosen.has(n))

        counts = years.map(year => chosen.count(n => years[n] == year))
        for new in chosen.filter(n => not model.ordered.has(n)) {
          expect usable.all(spare => chosen.has(spare) or counts[new] <= counts[spare] + 1)
        }

        model.filled += chosen.filter(n => not model.ordered.has(n))
        model.ordered = chosen
      }
      :unfill => {
        expect is_accepted
        model.ordered.retain(n => not model.filled.has(n))
        model.filled.clear()
      }
      :require_kind(kind) => {
        expect is_accepted
        model.conditions.push(kind)
      }
      :remove_kind(kind) => {
        expect is_accepted
        model.conditions.retain(other => other != kind)
      }
      :filter_off => {
        expect is_accepted
        model.conditions.clear()
      }
      :browse(n) => {
        expect is_accepted == model.passing().has(n)
        if model.passing().has(n) { model.browsed = n }
      }
    }

    expect session.printed(:order).sorted() == model.ordered.sorted()
    expect session.printed(:list(1)) == model.passing()

    // A step forward, in a copy of the session, tells which plate is being browsed.
    if model.browsed is some(n) and not model.passing().has(n) { model.browsed = none }
    var trial = copy session
    if model.browsed is some(n) {
      expect trial.printed(:next) == model.passing().filter(later => later > n).first_items(1)
    } else {
      expect trial.answer(:next).starts_with("ERR not_browsing")
    }
  }
}

test "a plate leaves the order only if the caller asks, or else the reply names it" (
  steps: List<Step>,
) {
  var session = searched_session()
  for step in steps {
    for command in step.commands() {
      before = session.printed(:order)
      named =
        session.answer(command).lines().filter_map(line => line.strip_prefix("removed ")?.to_int())
      after = session.printed(:order)
      was_asked = command is :target(_) | :drop(_) | :unfill
      expect named == before.filter(n => not was_asked and not after.has(n))
    }
  }
}

test "a refused MAG names just what has to be dropped, in the order's sequence" (
  steps: List<Step>,
  magnitude: WholeMagnitude,
) {
  var session = searched_session()
  for step in steps { _ = session.follow(step) }  // A drawn step may well be refused.

  ordered = session.printed(:order)
  retry = Command.magnitude(F64(magnitude))
  answer = session.answer(retry)
  if not answer.starts_with("ERR") { return }

  named = answer.words().filter_map(word => word.to_int())
  expect named == ordered.filter(n => named.has(n))

  // It's enough to drop them all, and none can be spared.
  expect session.accepts_after_dropping(named, retry)
  for spared in named {
    expect not session.accepts_after_dropping(named.filter(n => n != spared), retry)
  }
}

fn Session.accepts_after_dropping(self, plates: [Int], command: Command) -> Bool {
  var trial = copy self
  for n in plates { expect trial.accepts(:drop("{n}")) }

  trial.accepts(command)
}
