// The parts of the sandbox that std/exec doesn't have. They take system calls that Stet can't make,
// so they're in kernel.c. Only `confine` calls them, in a process of its own.
import glue

pub port Kernel {
  // Keeps this thread, and all that it starts or becomes, on the processors that it has now.
  hold_to_share() fails glue.LibraryError

  // Runs `command` where it can change only the working folder, and read only that and `readable`.
  // Returns its exit code once all that it started has been killed, or dies of the signal that it
  // died of. A failure means that nothing was run.
  run_build(command: [Text], readable: [Text]) -> u8 fails glue.LibraryError
}
