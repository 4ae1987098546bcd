// Starts the daemon, and runs it until it's told to stop.
import error
import io
import net
import settings
import sockets { Descendants, Sockets }
import system
import server/config
import server/listener
import server/rules
import server/saved_state
import ./assignment { Assignment }
import ./intake { Arrivals }
import ./memory
import ./program_copy { ProgramCopy }
import ./scratch { Scratch }
import ./state { State, database }
import ./talk
import ./vault { Vault }
import ./workers { Workers }

pub data Options { workers: Size, regrade: Bool }

// A start is one change, which saves each student whose turn it interrupted, or with --regrade the
// whole class. Nothing limits how large their rows are.
const store_options = saved_state.Options { max_change_bytes: system.no_limit }

pub fn serve(assignment_file: Path, data: Path, socket_path: Path, options: Options) {
  claim before State.regrade { options.regrade }

  system.private_file_modes()
  assignment = settings.json_file<Assignment>(assignment_file)
  tests = io.real_path(assignment_file).cut_last('/').0
  memory.check_is_measurable()
  io.make_private_folders(data)

  // Checks run as this same user, so without the mark a student's code would count as staff.
  if Descendants.mark() is :failed(e) { fail error.other("can't mark this process: {e}") }

  // The store's lock comes first, so that a second daemon stops before it touches anything.
  with saved_state.Store = database.open_in("{data}/store", store_options) {
    database.upkeep().run(() => {
      vault = recover(assignment, data, options.regrade)
      workers = Workers {
        count: options.workers,
        checks: assignment.checks(),
        deadline: assignment.deadline,
        vault,
        scratch: Scratch.open("{data}/scratch"),
        program: ProgramCopy.make(data),
        tests,
      }

      socket = listen_for_everyone(socket_path)
      Log.line("taking submissions for {assignment.name}, due {assignment.deadline}")
      with Arrivals = intake.Counter { last_number: database.state().last_number } {
        listener.serve_on(
          socket,
          talk.options,
          () => Net.accept(socket),
          connection => talk.handle_connection(edit connection, assignment, vault),
          talk.send_goodbye,
          background: () => workers.run(),
        )
      }
    })
  }
}

// Picks up where the last daemon left off, if the saved data suits this assignment.
fn recover(assignment: Assignment, data: Path, regrade: Bool) -> Vault {
  claim before State.regrade { regrade }
  claim before Vault.open(_, kept, _) { last State.snapshots returned needed and kept == needed }

  snapshots: Path = "{data}/snapshots"
  (scheme, plan) = (assignment.scheme(), assignment.plan())
  if database.state().scheme is some(saved) {
    if saved.assignment != scheme.assignment {
      fail config.exit_error(2, "the data folder belongs to {saved.assignment}")
    }

    if saved != scheme and database.state().last_number > 0 and not regrade {
      fail config.exit_error(2, "the checks have changed. To grade everyone again, pass --regrade")
    }
  } else if vault.has_snapshots(snapshots) {
    // Opening the vault would set them all aside, since they have no receipts.
    fail config.exit_error(2, "the data folder has snapshots, but its store has been lost")
  }

  database.change(rules.no_caller(), (state, tx) => {
    tx.allow_when_full()  // The staff need the marks even from a store that can take no more.
    state.scheme = scheme
    state.resume()
    if regrade { state.regrade(plan) }
  })

  Vault.open(snapshots, database.state().snapshots(), "{data}/unclaimed")
}

// Students are other users of this machine, so any user may connect.
fn listen_for_everyone(path: Path) -> net.Conn {
  socket = net.listen_at(path)
  opened = Sockets.set_permissions(socket, 0o666, none, none)
  if opened is not :done {
    fail error.other("can't open the socket to other users: {opened}")
  }

  socket
}
