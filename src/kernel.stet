// The parts of the sandbox that std doesn't have. They take system calls that Stet can't make, so
// they're in kernel.c. A check's watcher calls `descriptors`, and the rest are for `confine`.
import glue

// A pipe or a socket has its inode's number, which both ends of a pipe share.
pub type Descriptor = pipe(u64) | socket(u64) | other

// A build can't start as it is, which is no fault of the machine's. An earlier step may have locked
// its folder, or chosen its arguments.
pub data BadStep { message: Text }

pub port Kernel {
  // What a thread has open, up to `most` of them. It's none if the thread has gone or is closed to
  // this process. std's calls refuse to read these links in /proc.
  descriptors(thread: Int, most: Int) readonly -> List<Descriptor>? fails glue.LibraryError

  // Keeps this thread, and all that it starts or becomes, on the processors that it has now, and
  // stops them from holding pipes and sockets that memory.stet couldn't count.
  hold_to_share() fails glue.LibraryError

  // Runs `command` where it can change only the working folder, and read only that and `readable`.
  // Returns its exit code once all that it started has been killed, or dies of the signal that it
  // died of. A failure means that nothing was run.
  run_build(command: [Text], readable: [Text]) -> u8 fails glue.LibraryError | BadStep

  // Creates the file if it can. It's in the data folder, which `confine` isn't told about, so the
  // program's limits couldn't list it.
  write_note(path: Str, text: Str)
}
