// Answers one client of the daemon.
import json
import net
import server/listener
import ./assignment { Assignment }
import ./protocol { Reply, Request }
import ./state { database }

const max_request_bytes = 4096

pub const options: listener.Options = listener.Options { shutdown_timeout: 10s }

pub fn handle_connection(edit connection: listener.Connection, assignment: Assignment) {
  connection.mark_idle()  // A shutdown doesn't wait for a client that hasn't asked for anything.
  line = connection.read_line(max_request_bytes)
  reply: Reply = match json.try_decode<Request>(line.utf8_lossy()) {
    some(:status(name)) => status(assignment, name)
    none => :refused("that isn't a request")
  }

  connection.send(line_of(reply))
}

fn status(assignment: Assignment, name: Str) -> Reply {
  if not assignment.has_student(name) { return :refused("there's no such student") }
  :done("{name} has made {database.state().student(name).submissions} submissions.\n")
}

// The listener calls this when a connection ends without its reply.
pub fn send_goodbye(socket: net.Conn, reason: listener.EndReason) {
  message = match reason {
    :full => "the daemon is too busy, so try again"
    :draining => "the daemon is shutting down"
    :idle => "the request took too long to arrive"
    :too_long => "the request is too long"
    :stopped(_) | :closed | :aborted => return
  }

  _ = Net.write(socket, line_of(:refused(message)))
}

fn line_of(reply: Reply) -> Text { "{json.encode(reply)}\n" }
