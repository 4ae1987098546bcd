// Sends a request to the daemon, and prints its reply.
import error
import io
import json
import net
import streams
import system
import tasks
import ./protocol { Reply, Request }

// Returns the exit code.
pub fn ask(socket_path: Path, request: Request) -> u8 {
  connection = net.connect_at(socket_path) catch e {
    return io.report(1, "gradeq: can't reach the daemon: {e}")
  }

  reply = tasks.limit_waits(5m, () => exchange(connection, request)) catch e {
    return io.report(1, "gradeq: the daemon didn't answer: {e}")
  }

  match reply {
    :done(text) => {
      io.write_stdout(text) catch e { return io.report(1, "gradeq: {e}") }
      0
    }
    :refused(reason) => io.report(1, "gradeq: {system.unquoted_line(reason)}")
  }
}

fn exchange(connection: net.Conn, request: Request) -> Reply {
  connection.add("{json.encode(request)}\n")
  var lines = streams.LineReader.new(system.no_limit)
  if not connection.next_line(edit lines) { fail error.other("it closed the connection") }
  json.decode<Reply>(lines.line())
}
