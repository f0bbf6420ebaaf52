import tasks
import server/scenarios { wait }
import ./dialogues/caller { send }
import ./helpers { plate_at, star }

fn roomy() -> Capacity {
  capacity.plan(3, 0, 1 << 30, 0) else panic("three plates fit")
}

test "a search, MAG, filter or fill that is interrupted changes nothing, and can be tried again" {
  plates = List.filled_by(3, at => plate_at(180.0, 0.0, "{1900 + at}-01-01", "P{at}"))
  var session = Session.new(Frozen.of(Catalog.new(plates)))
  expect session.answer(:target(star(180.0, 0.0))).ends_with("OK target set\n")
  expect_interrupted(edit session, :search)
  expect session.answer(:list(1)).starts_with("ERR no_search")
  expect answer_on_helper_thread(edit session, :search, roomy()).starts_with("OK found 3 plates")

  for request in [Command.add("P1"), :drop("P2"), :browse(none)] {
    expect not session.answer(request).starts_with("ERR")
  }

  expect_interrupted(edit session, :magnitude(14.0))
  expect_interrupted(edit session, :filter(:scale(10.0)))
  expect_interrupted(edit session, :fill)
  expect session.answer(:order).ends_with("OK order has 1 of 10 plates\n")
  expect answer_on_helper_thread(edit session, :fill, roomy())
    .ends_with("OK order has 2 of 10 plates\n")
}

fn expect_interrupted(edit session: Session, request: Command) {
  before = copy session
  answer = tasks.limit_waits(0s, () => answer_on_helper_thread(edit session, request, roomy()))
  expect answer == "ERR busy that was interrupted and changed nothing, so try again\n"
  expect session == before
}

// The real connection handler and options, but with room for just one caller.
fn serve_one_caller() -> u8 {
  plates = Frozen.of(Catalog.new([plate_at(180.0, 0.0)]) catch _ { panic("no id is repeated") })
  has_listened = listener.serve(
    "127.0.0.1",
    8090,
    listener.Options { ..options(roomy()), max_connections: 1 },
    port => Console.line("listening on 127.0.0.1:{port}"),
    connection => handle_connection(edit connection, plates, roomy()),
    send_goodbye,
  )
  if has_listened { 0 } else { 1 }
}

const server_is_full = "ERR busy the server is full, so call again later\n"

test "a caller who types slowly doesn't lose their order to a newcomer" with scenarios {
  scenarios.run(serve_one_caller, () => {
    expect send("a", "TARGET 180 0 0 0 12\nSEARCH\nADD A1\n").ends_with("has 1 of 10 plates\n")
    for key in ["O", "R", "D", "E", "R"] {
      expect send("a", key) == ""
      wait(20s)
    }

    expect send("newcomer", "") == server_is_full
    expect send("a", "\n").ends_with("OK order has 1 of 10 plates\n")
  })
}

test "a connection that has sent nothing gives its place to a newcomer" with scenarios {
  scenarios.run(serve_one_caller, () => {
    expect send("silent", "").starts_with("OK Old Sky")
    wait(6s)
    expect send("newcomer", "").starts_with("OK Old Sky")
    expect send("silent", "") == server_is_full
  })
}

type BurstSize = Int where 1 <= it <= 8
type Hurry = Int where 0 <= it <= 55

// Some keys, and then a pause of under a minute. Small numbers are drawn most often, so it's a long
// pause that has the small one.
type Burst { keys: BurstSize, hurry: Hurry, has_newcomer: Bool }
type Typing = List<Burst> where it.size <= 8

test "a full server answers a caller the same, however they pace their typing" (typing: Typing)
    with scenarios {
  scenarios.run(serve_one_caller, () => {
    expect send("a", "TARGET 180 0 0 0 12\n").ends_with("OK target set\n")
    var unsent: Text =
      "SEARCH\nquota   3\nhalp\nADD A1\nTARGET 180 0 0 0 99\nQUOTA 2\nORDER\nQUIT\n"
    var transcript = ""
    for at, burst in typing {
      transcript += send("a", unsent[..burst.keys])
      unsent = unsent[burst.keys..]
      wait(Duration.from_seconds(55 - burst.hurry))
      if burst.has_newcomer { expect send("newcomer-{at}", "") == server_is_full }
    }

    transcript += send("a", unsent)
    expect transcript.lines() == [
      "OK found 1 plate, 1900-01-01 to 1900-01-01",
      "OK order has 0 of 3 plates",
      "ERR unknown_command send HELP for the commands",
      "OK order has 1 of 3 plates",
      "ERR bad_value mag is the expected magnitude, from -30 to 30",
      "OK order has 1 of 2 plates",
      "target ra=180.000000 dec=0.000000 pmra=0 pmdec=0 mag=12 epoch=2000",
      "plate A1 1900-01-01 x=100.00 y=50.00 limit=15 scale=60",
      "OK order has 1 of 2 plates",
      "OK goodbye",
    ]
  })
}
