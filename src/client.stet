// Sends a request to the daemon, and prints its reply.
import bytes
import error
import io
import json
import net
import streams
import system
import tasks
import ./protocol { Reply, Request }
import ./snapshot

// The client reads the folder, so the daemon needs no access to anyone's files.
pub fn submit(socket_path: Path, student: Text?, folder: Path) -> u8 {
  contents = snapshot.read(folder, path => {
    Log.line("gradeq: left out {path}, which isn't a plain file or a folder")
  }) catch e {
    return io.report(1, "gradeq: nothing was submitted: {e}")
  }

  encoded = bytes.encode(contents)
  ask(socket_path, :submit(student, encoded.size), encoded)
}

// Returns the exit code.
pub fn ask(socket_path: Path, request: Request, body: [u8] = []) -> u8 {
  connection = net.connect_at(socket_path) catch e {
    return io.report(1, "gradeq: can't reach the daemon: {e}")
  }

  reply = tasks.limit_waits(5m, () => exchange(connection, request, body)) catch e {
    return io.report(1, "gradeq: the daemon didn't answer: {e}")
  }

  match reply {
    :done(text) => {
      io.write_stdout(text) catch e { return io.report(1, "gradeq: {e}") }
      0
    }
    :refused(reason) => io.report(1, "gradeq: {system.unquoted_line(reason)}")
  }
}

fn exchange(connection: net.Conn, request: Request, body: [u8]) -> Reply {
  // If the daemon refuses a request without reading all of it, its reply says why.
  connection.add(concat([json.encode(request), "\n", body])) catch _ {}
  var lines = streams.LineReader.new(system.no_limit)
  if not connection.next_line(edit lines) { fail error.other("it closed the connection") }
  json.decode<Reply>(lines.line())
}
