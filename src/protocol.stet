// What the client and the daemon say to each other. A connection carries one request and one reply,
// each of them a line of JSON.
import json { Json }

// Only the staff name a student. The daemon asks the kernel who anyone else is.
pub type Request =
  | submit(student: Text?, size: Size)  // That many bytes follow, which encode a Snapshot.
  | status(student: Text?)
  | marks
  | extend(student: Text, time: Text, may_replace: Bool)  // The time is as the staff typed it.

pub Request is Json

// The text is for the person who asked.
pub type Reply = done(Text) | refused(Text)
pub Reply is Json
