// Runs a student's program where it can't harm the daemon or see anyone else's work. A check has
// the daemon's own rights, so it uses this for the steps that the student controls.
import exec
import io

// Returns only if the kernel has no sandbox. The program can read the working folder, `readable`
// and the system's files, and can't change a file, start a process, send a signal or connect.
pub fn become(program: Str, arguments: [Text], readable: [Text]) -> u8 {
  // The shell looks the program up, and reports a missing one as it usually would.
  words: List<Text> = ["-c", "--", `exec "$@"`, "confine", program]
  folders: List<Text> = ["."]
  reason = exec.replace_sandboxed(
    exec.any_program("/bin/sh", words + arguments),
    exec.Start {},
    exec.Sandbox { readable: :only(folders + readable) },
  )
  io.report(126, "gradeq: can't confine the program: {reason}")
}
