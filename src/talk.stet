// Handles one connection: it reads each line, parses it, and sends the reply.
import cores
import net
import server/listener
import server/slots
import ./capacity { Capacity }
import ./catalog { Catalog }
import ./command { Command }
import ./reply
import ./session { Session }

const max_line_size = 1024

pub fn options(room: Capacity) -> listener.Options {
  listener.Options {
    idle_timeout: 30m,  // A person may study a plate for a while between two commands.
    read_timeout: 60s,
    shutdown_timeout: 4s,
    files_per_connection: 0,
    max_connections: room.calls,
    memory_per_connection: room.bytes_per_call,
  }
}

pub fn handle_connection(
  edit connection: listener.Connection,
  catalog: Frozen<Catalog>,
  room: Capacity,
) {
  var session = Session.new(catalog)
  connection.send(reply.greeting(catalog))
  loop {
    connection.mark_idle()  // A shutdown doesn't wait for a connection that is between requests.
    line = connection.read_line(max_line_size)

    // From now on they may have work to lose, so they keep their place however slowly they type.
    connection.evict_when_full = :never

    // A typo doesn't end the call, since the caller's work would go with it. That's safe while no
    // command reaches anything outside its own connection.
    request = command.parse(line) catch problem {
      connection.send(reply.not_understood(problem))
      continue
    }

    if request is :search | :magnitude(_) | :filter(_) | :fill {
      connection.flush()
      connection.send(answer_on_helper_thread(edit session, request, room))
    } else {
      connection.send(session.answer(request))
    }

    if request is :quit { return }
  }
}

// For the commands whose work grows with the catalog, so that they don't hold up other callers.
// Only as many run at once as there's memory for.
fn answer_on_helper_thread(edit session: Session, request: Command, room: Capacity) -> Text {
  // It does just what `Session.answer` does, unless it's interrupted, which changes nothing.
  claim if result == interrupted() {
    identical(session, old session)
  } else {
    if answered(old session, request) returns expected { identical((session, result), expected) }
  }

  outcome = slots.run_when_free("jobs", () => room.jobs, forever, () => {
    cores.compute(() => answered(session, request))
  })

  some(some((changed, text))) = outcome else return interrupted()
  session = changed
  text
}

fn answered(session: Session, request: Command) -> (Session, Text) {
  var draft = copy session
  text = draft.answer(request)
  (draft, text)
}

fn interrupted() -> Text {
  reply.error("busy", "that was interrupted and changed nothing, so try again")
}

// The listener calls this whenever a connection ends, unless handle_connection returned normally.
pub fn send_goodbye(socket: net.Conn, reason: listener.EndReason) {
  last_words = match reason {
    :full => reply.error("busy", "the server is full, so call again later")
    :idle => reply.error("idle", "the call was silent for too long")
    :draining => reply.error("shutdown", "the server is stopping")
    :too_long => reply.error("too_long", "a line may have {max_line_size} bytes")
    :stopped(_) | :closed | :aborted => return
  }

  _ = Net.write(socket, last_words)
}
