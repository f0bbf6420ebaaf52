import tasks
import ./helpers { plate_at, star }

test "a search or a fill that is interrupted changes nothing, and can be tried again" {
  plates = List.filled_by(3, at => plate_at(180.0, 0.0, "{1900 + at}-01-01", "P{at}"))
  var session = Session.new(Frozen.of(Catalog.new(plates)))
  _ = session.answer(:target(star(180.0, 0.0)))
  expect_interrupted(edit session, :search)
  expect session.answer(:list(1)).starts_with("ERR no_search")
  expect answer_on_helper_thread(edit session, :search).starts_with("OK found 3 plates")

  for request in [Command.add("P1"), :drop("P2"), :browse(none)] { _ = session.answer(request) }

  expect_interrupted(edit session, :fill)
  expect session.answer(:order).ends_with("OK order has 1 of 10 plates\n")
  expect answer_on_helper_thread(edit session, :fill).ends_with("OK order has 2 of 10 plates\n")
}

fn expect_interrupted(edit session: Session, request: Command) {
  before = copy session
  answer = tasks.limit_waits(0s, () => answer_on_helper_thread(edit session, request))
  expect answer == "ERR busy that was interrupted and changed nothing, so try again\n"
  expect session == before
}
