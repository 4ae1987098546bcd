// The command line. `serve` is the daemon, and the other commands are its clients.
import cli
import exec
import io
import settings
import unix { Process }
import ./checker
import ./client
import ./confine
import ./daemon
import ./extensions
import ./intake
import ./privacy
import ./program_copy { ProgramCopy }
import ./scratch
import ./state { State }
import ./vault { Vault }
import ./watcher

// The claims on these say when a snapshot may be discarded, so nothing else may do it.
claim never uses Vault.discard except [intake.accept, extensions.grant]

// The only other folders that are ever deleted are the checks' own copies, and the program's.
claim never uses io.remove_tree except [Vault.discard, scratch.remove]
claim never uses exec.run except [scratch.remove, watcher.run, ProgramCopy.write]

// The daemon's own state would change the verdict of a check that it watched itself.
claim never uses checker.run except [watcher.watch]

// Nothing but `serve --regrade` may drop the results.
claim never uses State.regrade except [daemon.serve]

// Only the staff's `extend` gives an extension.
claim never uses State.extend except [extensions.grant]

// Takes students' submissions, and grades them in turn.
data Options {
  socket: cli.File?,  // the daemon's socket ($GRADEQ_SOCKET, or else /run/gradeq/socket)
  command: Command,
}

type Command =
  | serve(assignment: cli.File, Serve)  // run the daemon for the assignment in this file
  | submit(folder: cli.File, Subject)   // hand in a folder, and print its receipt
  | status(Subject)                     // show your place in line and your results so far
  | marks                               // for the staff: print the results that count, as CSV
  | extend(Extend)                      // for the staff: give one student a later deadline
  | confine(Confine)                    // for a check: run a student's program in a sandbox
  | watch(folder: cli.File)             // for the daemon: hold one check to its limits

data Serve {
  data: cli.File,         // where to keep the snapshots and the queue
  workers: WorkerCount?,  // how many checks to run at once (one for each processor by default)
  regrade: Bool,          // drop all the results, and run every check again
}

type WorkerCount = Int where 1 <= it <= 4096

data Subject {
  student: Text?,  // for the staff: whose work this is
}

data Extend {
  name: Text,
  time: Text,     // such as 2030-03-02T23:59:00-05:00, or none to remove the extension
  replace: Bool,  // let a late snapshot take the place of one that already counts
}

data Confine {
  build: Bool,       // let it start processes, and change files in the working folder
  read: List<Text>,  // a file or folder that it may read, besides the working folder
  program: Text,
  arguments: cli.Rest,
}

Options is cli.Cli { socket as "--socket PATH", command as "COMMAND" }
Serve is cli.Cli { data as "--data FOLDER" }
Subject is cli.Cli { student as "--student NAME" }
Extend is cli.Cli { name as "NAME", time as "TIME" }

Confine is cli.Cli {
  read as "--read PATH", program as "PROGRAM", arguments as "ARGUMENT"
}

fn main() -> u8 {
  options = cli.read<Options>("gradeq") catch e { return cli.report(e) }
  socket: Path =
    options.socket?.path() else settings.path("GRADEQ_SOCKET") else "/run/gradeq/socket"

  match options.command {
    :serve(assignment, serve) => {
      workers = serve.workers else Process.cpu_count()
      daemon.serve(assignment.path(), serve.data.path(), socket, daemon.Options {
        workers,
        regrade: serve.regrade,
      })

      0
    }
    :submit(folder, subject) => client.submit(socket, subject.student, folder.path())
    :status(subject) => client.ask(socket, :status(subject.student))
    :marks => client.ask(socket, :marks)
    :extend(asked) => client.ask(socket, :extend(asked.name, asked.time, asked.replace))
    :confine(sandbox) if sandbox.build =>
      confine.build(sandbox.program, sandbox.arguments.texts(), sandbox.read)
    :confine(sandbox) => confine.become(sandbox.program, sandbox.arguments.texts(), sandbox.read)
    :watch(folder) => {
      watcher.watch(folder.path())
      0
    }
  }
}
