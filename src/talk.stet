// Answers one client of the daemon.
import bytes
import json
import net
import sockets { Descendants, Sockets }
import unix { Process }
import server/listener
import server/slots
import ./access { Caller }
import ./assignment { Assignment }
import ./intake { Arrivals }
import ./protocol { Reply, Request }
import ./report
import ./snapshot { Snapshot }
import ./state { database }
import ./vault { Vault }

const max_request_bytes = 4096

// The listener can't tell the clients of a Unix socket apart, so one student could fill it.
const connections_per_student = slots.Limit { name: "connections", max_per_key: 4 }

pub const options: listener.Options = listener.Options {
  request_read_timeout: 1m,
  shutdown_timeout: 10s,
  files_per_connection: 4,
  // In a rush, the listener's own queue would hold submissions for seconds before their time was
  // stamped, and could make them late.
  queues_new_callers: false,
}

pub fn handle_connection(
  edit connection: listener.Connection,
  assignment: Assignment,
  vault: Vault,
) {
  reply: Reply = match caller_of(connection.socket, assignment) {
    some(:staff) => answer(edit connection, assignment, vault, :staff)
    some(:student(name)) => {
      slots.try_run(
        connections_per_student,
        name,
        () => answer(edit connection, assignment, vault, :student(name)),
      ) else :refused("you have too many requests open")
    }
    none => :refused("you aren't enrolled for {assignment.name}")
  }

  connection.send(line_of(reply))
}

fn caller_of(socket: net.Conn, assignment: Assignment) -> Caller? {
  :known(peer) = Sockets.peer_credentials(socket) else return none
  if peer.user == Process.user() and Descendants.caller(socket) is not :unmarked { return none }
  access.identify(assignment, peer.user, Process.user())
}

fn answer(
  edit connection: listener.Connection,
  assignment: Assignment,
  vault: Vault,
  caller: Caller,
) -> Reply {
  connection.mark_idle()  // A shutdown doesn't wait for a client that hasn't asked for anything.
  line = connection.read_line(max_request_bytes)
  request = json.try_decode<Request>(line.utf8_lossy()) else return :refused("that isn't a request")
  match request {
    :submit(named, size) => {
      name = caller.acting_for(assignment, named) catch denial { return :refused(denial.message) }
      submit(edit connection, assignment, vault, name, size)
    }
    :status(named) => {
      name = caller.acting_for(assignment, named) catch denial { return :refused(denial.message) }
      :done(report.status(assignment, database.state(), name))
    }
    :marks => {
      if caller is not :staff { return :refused(access.Denial.not_staff.message) }
      :done(report.marks(assignment, database.state()))
    }
  }
}

fn submit(
  edit connection: listener.Connection,
  assignment: Assignment,
  vault: Vault,
  name: Str,
  size: Size,
) -> Reply {
  if size > snapshot.max_encoded_bytes { return :refused("{snapshot.TooLarge {}}") }
  encoded = connection.read_exact(size)
  arrival = Arrivals.stamp()
  contents = bytes.try_decode<Snapshot>(encoded) else return :refused("that isn't a snapshot")
  receipt = intake.accept(assignment, vault, name, arrival, contents) catch failure {
    return :refused(match failure {
      :not_saved(reason) => "nothing was submitted: {reason}"
      :unconfirmed => "the disk failed, so this may not have been submitted. Submit it again"
    })
  }

  :done(report.receipt(receipt))
}

// The listener calls this when a connection ends without its reply.
pub fn send_goodbye(socket: net.Conn, reason: listener.EndReason) {
  message = match reason {
    :full => "the daemon is too busy, so try again"
    :draining => "the daemon is shutting down"
    :idle => "the request took too long to arrive"
    :too_long => "the request is too long"
    :stopped(_) | :closed | :aborted => return
  }

  _ = Net.write(socket, line_of(:refused(message)))
}

fn line_of(reply: Reply) -> Text { "{json.encode(reply)}\n" }
