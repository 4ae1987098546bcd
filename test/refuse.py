"""Runs a command as if the kernel failed one system call: refuse.py CALL ERROR PROGRAM ...

CALL is one of CALLS, and ERROR is a name such as ENOSYS.
"""
import ctypes
import errno
import os
import struct
import sys

CALLS = {"landlock_create_ruleset": 444, "landlock_restrict_self": 446} | {
    "x86_64": {"seccomp": 317, "mkdir": 83},
    "aarch64": {"seccomp": 277, "mkdir": 34},  # It only has mkdirat.
}[os.uname().machine]

# From Linux's filter.h, seccomp.h and prctl.h.
LOAD_WORD, JUMP_IF_EQUAL, RETURN = 0x20, 0x15, 0x06
OFFSET_OF_CALL = 0
SECCOMP_RET_ERRNO, SECCOMP_RET_ALLOW = 0x50000, 0x7FFF0000
PR_SET_NO_NEW_PRIVS, PR_SET_SECCOMP, SECCOMP_MODE_FILTER = 38, 22, 2


def instruction(operation, value, skip_if_false=0):
    return struct.pack("HBBI", operation, 0, skip_if_false, value)


call, error, *command = sys.argv[1:]
instructions = [
    instruction(LOAD_WORD, OFFSET_OF_CALL),
    instruction(JUMP_IF_EQUAL, CALLS[call], skip_if_false=1),
    instruction(RETURN, SECCOMP_RET_ERRNO | getattr(errno, error)),
    instruction(RETURN, SECCOMP_RET_ALLOW),
]
code = ctypes.create_string_buffer(b"".join(instructions))
program = struct.pack("HP", len(instructions), ctypes.addressof(code))
libc = ctypes.CDLL(None)
assert libc.prctl(PR_SET_NO_NEW_PRIVS, 1, 0, 0, 0) == 0
assert libc.prctl(PR_SET_SECCOMP, SECCOMP_MODE_FILTER, program) == 0
os.execv(command[0], command)
