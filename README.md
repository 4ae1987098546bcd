# gradeq
A grading daemon for deadline night, and the client that students submit with.
