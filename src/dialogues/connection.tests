// How a call begins and ends. What a full server does is in ../talk.tests.
import server/scenarios { checkpoint, send_sigterm, wait, write_bytes }
import ./caller { call, send, set_up }
import ./records { Record }
import ./server { arguments, with_sample, with_server }

with scenarios

const idle = "ERR idle the call was silent for too long\n"

test "a caller is greeted, may make a typo, and quits" {
  with_server([Record { id: "A1" }], () => {
    expect send("a", "") == "OK Old Sky Plate Finder, 1 plate. Send HELP for the commands\n"
    expect send("a", "halp\n") == "ERR unknown_command send HELP for the commands\n"
    expect send("a", "help\r\n").contains("\nhelp QUIT: end the call\n")

    last = write_bytes("a", "QUIT\nHELP\n", 1s)
    expect last.bytes() == "OK goodbye\n"
    expect last.is_closed()
  })
}

test "HELP explains FILTER, each kind of condition, UNFILL and MAG" {
  with_server([], () => {
    help = send("a", "HELP\n")
    for topic in ["FILTER", "dates", "depth", "scale", "clear", "UNFILL:", "MAG", "mag"] {
      expect help.contains("\nhelp {topic} ")
    }
  })
}

test "a line that is too long ends the call" {
  with_server([], () => {
    call("a")
    expect send("a", "{"HELP".pad_end(1024)}\n").ends_with("OK end of help\n")
    last = write_bytes("a", "{"HELP".pad_end(1025)}\n", 1s)
    expect last.bytes() == "ERR too_long a line may have 1024 bytes\n"
    expect last.is_closed()
  })
}

test "a caller may be silent for half an hour" {
  with_server([], () => {
    call("a")
    wait(29m, jumps: 5)
    expect send("a", "HELP\n").ends_with("OK end of help\n")
    wait(31m, jumps: 5)
    expect send("a", "") == idle
  })
}

test "a line that stops halfway is given a minute" {
  with_server([], () => {
    call("a")
    expect send("a", "HEL") == ""
    wait(60s)
    expect send("a", "") == idle
  })
}

test "a telnet keepalive begins a line, so it too is given a minute" {
  with_sample(() => {
    set_up(["TARGET 10 20 0 0 9"])
    expect send("a", [0xff, 0xf1]) == ""
    wait(60s)
    expect send("a", "") == idle
  })
}

test "a shutdown doesn't wait for an idle caller" {
  with_server([], () => {
    call("a")
    since = checkpoint()
    send_sigterm()
    expect since.exit_codes() == [0]
    expect checkpoint().at - since.at < 1000
    expect send("a", "") == "ERR shutdown the server is stopping\n"
  })
}

test "a second server on the same port fails, and the first carries on" {
  with_server([], () => {
    outcome = scenarios.run_command(arguments.join(" "))
    expect outcome.exit_code == 1
    expect outcome.stdout == ""
    call("a")
  })
}
