// Handles one connection: it reads each line, parses it, and sends the reply.
import net
import server/listener
import ./catalog { Catalog }
import ./command
import ./reply
import ./session { Session }

const max_line_size = 1024

pub const options: listener.Options = listener.Options {
  idle_timeout: 30m,  // A person may study a plate for a while between two commands.
  read_timeout: 60s,
  shutdown_timeout: 4s,
  files_per_connection: 0,
}

pub fn handle_connection(edit connection: listener.Connection, catalog: Frozen<Catalog>) {
  var session = Session.new(catalog)
  connection.send(reply.greeting(catalog))
  loop {
    connection.mark_idle()  // A shutdown doesn't wait for a connection that is between requests.
    line = connection.read_line(max_line_size)

    // A typo doesn't end the call, since the caller's work would go with it. That's safe while no
    // command reaches anything outside its own connection.
    request = command.parse(line) catch problem {
      connection.send(reply.not_understood(problem))
      continue
    }

    connection.send(session.answer(request))
    if request is :quit { return }
  }
}

// The listener calls this whenever a connection ends, unless handle_connection returned normally.
pub fn send_goodbye(socket: net.Conn, reason: listener.EndReason) {
  last_words = match reason {
    :full => reply.error("busy", "the server is full, so call again later")
    :idle => reply.error("idle", "the call was silent for too long")
    :draining => reply.error("shutdown", "the server is stopping")
    :too_long => reply.error("too_long", "a line may have {max_line_size} bytes")
    :stopped(_) | :closed | :aborted => return
  }

  _ = Net.write(socket, last_words)
}
