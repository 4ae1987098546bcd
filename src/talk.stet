// Answers one client of the daemon.
import bytes
import json
import net
import sockets { Descendants, Sockets }
import unix { Process }
import server/listener
import server/saved_state
import server/slots
import ./access { Caller }
import ./assignment { Assignment }
import ./extensions
import ./intake { Arrivals }
import ./protocol { Reply, Request }
import ./replies { Query }
import ./report
import ./snapshot { Snapshot }
import ./state { database }
import ./vault { Vault }

const max_request_bytes = 4096

// The listener can't tell the clients of a Unix socket apart, so one student could fill it.
const connections_per_student = slots.Limit { name: "connections", max_per_key: 4 }

pub const options: listener.Options = listener.Options {
  request_read_timeout: 1m,
  shutdown_timeout: 10s,
  files_per_connection: 4,
  // In a rush, the listener's own queue would hold submissions for seconds before their time was
  // stamped, and could make them late.
  queues_new_callers: false,
  // Otherwise a caller could keep any number of connections after their replies, by going on
  // sending. On a Unix socket, closing at once doesn't lose the reply.
  close_wait: 0s,
}

pub fn handle_connection(
  edit connection: listener.Connection,
  assignment: Assignment,
  vault: Vault,
) {
  // Nothing is done for anyone but the caller that the socket shows.
  claim before answer(_, _, _, caller) { last caller_of returned known and known == caller }

  // A request reaches the saved state and the snapshots only by these, which have their own claims.
  claim never uses saved_state.Store except [look_up, intake.enter, extensions.grant]
  claim never uses files except [intake.accept, extensions.grant]

  match caller_of(connection.socket, assignment) {
    some(:staff) => {
      reply = answer(edit connection, assignment, vault, :staff)
      send(edit connection, reply)
    }
    some(:student(name)) => {
      // A long reply waits for its reader, so it's sent inside the slot too.
      slots.try_run(connections_per_student, name, () => {
        reply = answer(edit connection, assignment, vault, :student(name))
        send(edit connection, reply)
      }) else send(edit connection, :refused("you have too many requests open"))
    }
    none => send(edit connection, :refused("you aren't enrolled for {assignment.name}"))
  }
}

fn send(edit connection: listener.Connection, reply: Reply) {
  connection.send(line_of(reply))
  connection.flush()
}

fn caller_of(socket: net.Conn, assignment: Assignment) -> Caller? {
  // The user is the one that the kernel named, and a check can't pass for the daemon's own user.
  claim if result is not none {
    last Sockets.peer_credentials returned :known(peer)
      and last Process.user returned own
      and result == access.identify(assignment, peer.user, own)
      and (peer.user != own or Descendants.caller returned :unmarked)
  }

  :known(peer) = Sockets.peer_credentials(socket) else return none
  daemon_user = Process.user()
  if peer.user == daemon_user and Descendants.caller(socket) is not :unmarked { return none }
  access.identify(assignment, peer.user, daemon_user)
}

fn answer(
  edit connection: listener.Connection,
  assignment: Assignment,
  vault: Vault,
  caller: Caller,
) -> Reply {
  claim before look_up(_, asker, _) { asker == caller }
  claim before extensions.grant(_, _, asker, _, _, _) { asker == caller }
  claim before intake.accept(_, _, name, _, _) {
    if caller is :student(own) { name == own }
  }

  connection.mark_idle()  // A shutdown doesn't wait for a client that hasn't asked for anything.
  line = connection.read_line(max_request_bytes)
  request = json.try_decode<Request>(line.utf8_lossy()) else return :refused("that isn't a request")
  match request {
    :submit(named, size) => {
      name = caller.acting_for(assignment, named) catch denial { return :refused(denial.message) }
      submit(edit connection, assignment, vault, name, size)
    }
    :status(named) => look_up(assignment, caller, :status(named))
    :marks => look_up(assignment, caller, :marks)
    :extend(name, time, may_replace) =>
      extensions.grant(assignment, vault, caller, name, time, may_replace)
  }
}

fn look_up(assignment: Assignment, caller: Caller, query: Query) -> Reply {
  claim replies.to_query(caller: caller, query: query) returned result

  replies.to_query(assignment, database.state(), caller, query, Clock.now())
}

fn submit(
  edit connection: listener.Connection,
  assignment: Assignment,
  vault: Vault,
  name: Str,
  size: Size,
) -> Reply {
  // Each submission has a stamp of its own, from after its last byte was read.
  claim before Arrivals.stamp { listener.Connection.read_exact returned _ }
  claim before intake.accept(_, _, student, stamped, _) {
    student == name and not intake.accept called and last Arrivals.stamp returned stamped
  }

  // The only receipt that's sent is the one that was saved.
  claim if succeeds and result is :done(text) {
    any intake.accept returned issued { text == report.receipt(issued) }
  }

  if size > snapshot.max_encoded_bytes { return :refused("{snapshot.TooLarge {}}") }
  encoded = connection.read_exact(size)
  arrival = Arrivals.stamp()
  contents = bytes.try_decode<Snapshot>(encoded) else return :refused("that isn't a snapshot")
  receipt = intake.accept(assignment, vault, name, arrival, contents) catch failure {
    return :refused(match failure {
      :not_saved(reason) => "nothing was submitted: {reason}"
      :unconfirmed => "the disk failed, so this may not have been submitted. Submit it again"
    })
  }

  :done(report.receipt(receipt))
}

// The listener calls this when a connection ends without its reply.
pub fn send_goodbye(socket: net.Conn, reason: listener.EndReason) {
  message = match reason {
    :full => "the daemon is too busy, so try again"
    :draining => "the daemon is shutting down"
    :idle => "the request took too long to arrive"
    :too_long => "the request is too long"
    :stopped(_) | :closed | :aborted => return
  }

  _ = Net.write(socket, line_of(:refused(message)))
}

fn line_of(reply: Reply) -> Text { "{json.encode(reply)}\n" }
