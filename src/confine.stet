// Runs a student's program where it can't harm the daemon or see anyone else's work. A check has
// the daemon's own rights, so it uses this for the steps that the student controls.
import exec
import glue
import io
import system
import ./fault_notes
import ./kernel { BadStep, Kernel }

// What a build may always read. std/exec's sandbox allows each of these too.
const system_files: List<Text> = [
  "/usr", "/bin", "/lib", "/lib64", "/nix/store", "/etc/ld.so.cache", "/etc/localtime",
  "/dev/urandom", "/dev/zero",
]

// Returns only if the kernel has no sandbox. The program can read the working folder, `readable`
// and the system's files, and can't change a file, start a process, send a signal or connect.
pub fn become(program: Str, arguments: [Text], readable: [Text]) -> u8 {
  Kernel.hold_to_share() catch e { return blame_machine(e.message) }
  folders: List<Text> = ["."]
  reason = exec.replace_sandboxed(
    exec.any_program("/bin/sh", shell_arguments(program, arguments)),
    exec.Start {},
    exec.Sandbox { readable: :only(folders + readable) },
  )
  if reason is :invalid | :too_large { blame_step("{reason}") } else { blame_machine("{reason}") }
}

// Like `become`, but the program may start processes and change the working folder. Returns its
// exit code.
pub fn build(program: Str, arguments: [Text], readable: [Text]) -> u8 {
  Kernel.hold_to_share() catch e { return blame_machine(e.message) }
  shell: List<Text> = ["/bin/sh"]
  Kernel.run_build(shell + shell_arguments(program, arguments), system_files + readable) catch e {
    match e {
      glue.LibraryError(failure) => blame_machine(failure.message)
      BadStep(step) => blame_step(step.message)
    }
  }
}

// The shell looks the program up, and reports a missing one as it usually would.
fn shell_arguments(program: Str, arguments: [Text]) -> List<Text> {
  words: List<Text> = ["-c", "--", `exec "$@"`, "confine", program]
  words + arguments
}

// ## When the sandbox can't start

// The daemon is told, so the check gets no result and is run again.
fn blame_machine(reason: Str) -> u8 {
  fault_notes.leave(reason)
  report_failure(reason)
}

// The student's work may have caused it, so it counts as the check's own result.
fn blame_step(reason: Str) -> u8 { report_failure(reason) }

fn report_failure(reason: Str) -> u8 {
  io.report(126, "gradeq: can't confine the program: {system.unquoted_line(reason)}")
}
