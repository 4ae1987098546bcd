// The C side of kernel.stet. A build runs as a child of this process, which stays outside the
// sandbox as its supervisor.
// files: src/kernel
// cc: -Isrc -D_GNU_SOURCE
#include "stet.h"
#include <dirent.h>
#include <errno.h>
#include <fcntl.h>
#include <inttypes.h>
#include <limits.h>
#include <linux/capability.h>
#include <poll.h>
#include <sched.h>
#include <signal.h>
#include <stdio.h>
#include <stdlib.h>
#include <string.h>
#include <sys/ioctl.h>
#include <sys/mman.h>
#include <sys/prctl.h>
#include <sys/resource.h>
#include <sys/signalfd.h>
#include <sys/socket.h>
#include <sys/stat.h>
#include <sys/syscall.h>
#include <sys/wait.h>
#include <unistd.h>

#include "kernel/filter.h"
#include "kernel/landlock.h"
#include "kernel/rules.h"
#include "kernel/supervised.h"

typedef struct {
  char **command;
  TextList readable;
  char folder[PATH_MAX];
  pid_t pid;
  int ended;     // a descriptor that's readable once the program has ended
  int signals;   // the signals that ask the supervisor to stop
  int listener;  // the calls that the supervisor makes for the build
  int error;     // why the program wasn't run, or 0
} Build;

// Runs in the child, which shares the supervisor's memory and descriptors until it execs.
static int enter_sandbox(void *argument) {
  Build *build = argument;
  sigset_t none;
  sigemptyset(&none);
  unsigned flags = SECCOMP_FILTER_FLAG_NEW_LISTENER | SECCOMP_FILTER_FLAG_WAIT_KILLABLE_RECV;
  uint32_t otherwise = SECCOMP_RET_ERRNO | ENOSYS;
  if (enter_landlock(build->readable) &&
      (build->listener = add_filter(build_rules, COUNT(build_rules), otherwise, flags)) >= 0 &&
      close_range(3, ~0U, CLOSE_RANGE_CLOEXEC) == 0 &&
      prctl(PR_SET_PDEATHSIG, SIGKILL) == 0 &&
      sigprocmask(SIG_SETMASK, &none, NULL) == 0) {
    execv(build->command[0], build->command);
  }

  build->error = errno;
  _exit(126);
}

// Returns false, with errno set, if the program wasn't run.
static bool start(Build *build) {
  sigset_t stops;
  sigemptyset(&stops);
  sigaddset(&stops, SIGHUP);
  sigaddset(&stops, SIGINT);
  sigaddset(&stops, SIGQUIT);
  sigaddset(&stops, SIGTERM);
  sigprocmask(SIG_BLOCK, &stops, NULL);
  build->signals = signalfd(-1, &stops, SFD_CLOEXEC);

  // Root's capabilities would get round the rules, and the system may save a core dump anywhere.
  struct __user_cap_header_struct header = {_LINUX_CAPABILITY_VERSION_3};
  struct __user_cap_data_struct no_capabilities[2] = {0};
  if (build->signals < 0 ||
      syscall(SYS_capset, &header, no_capabilities) < 0 ||
      setrlimit(RLIMIT_CORE, &(struct rlimit){0, 0}) < 0 ||
      prctl(PR_SET_CHILD_SUBREAPER, 1) < 0) {
    return false;
  }

  static _Alignas(16) char stack[256 << 10];
  int flags = CLONE_VM | CLONE_FILES | CLONE_VFORK | CLONE_PIDFD | SIGCHLD;
  build->pid = clone(enter_sandbox, stack + sizeof stack, flags, build, &build->ended);
  if (build->pid < 0) return false;
  errno = build->error;
  return build->error == 0;
}

// Returns the program's wait status. The timeout is for reaping the orphans that have ended.
static int supervise(const Build *build) {
  struct pollfd events[] = {
    {build->ended, POLLIN}, {build->signals, POLLIN}, {build->listener, POLLIN},
  };
  for (;;) {
    int status;
    for (pid_t pid; (pid = waitpid(-1, &status, WNOHANG | __WALL)) > 0;) {
      if (pid == build->pid) return status;
    }

    if (poll(events, COUNT(events), 100) <= 0) continue;
    struct signalfd_siginfo stop;
    if (events[1].revents && read(build->signals, &stop, sizeof stop) > 0) {
      kill(build->pid, stop.ssi_signo);
    }

    if (events[2].revents & POLLIN) answer_call(build->listener, build->folder);
  }
}

// A process that outlived the step could read or change what a later step puts in the folder.
// Orphans become this process's children, so each round kills a generation.
static void kill_leftovers(void) {
  char path[64];
  snprintf(path, sizeof path, "/proc/self/task/%d/children", getpid());
  do {
    while (waitpid(-1, NULL, WNOHANG | __WALL) > 0) {}
    FILE *children = fopen(path, "r");
    if (!children) continue;  // Then it waits for them, until the check's time is up.
    for (pid_t pid; fscanf(children, "%d", &pid) == 1;) kill(pid, SIGKILL);
    fclose(children);
  } while (waitpid(-1, NULL, __WALL) > 0);
}

static void die_of(int number) {
  sigset_t only;
  sigemptyset(&only);
  sigaddset(&only, number);
  signal(number, SIG_DFL);
  sigprocmask(SIG_UNBLOCK, &only, NULL);
  raise(number);
}

static StetOutcome kernel_descriptors(
  int64_t thread, int64_t most, StetOutcome ok(DescriptorListOrNone)
) {
  char path[64];
  snprintf(path, sizeof path, "/proc/%" PRId64 "/fd", thread);
  DIR *folder = opendir(path);
  if (!folder && errno != EACCES && errno != ENOENT && errno != ESRCH) {
    return stet_fail("can't list %s: %m", path);
  }

  if (!folder) return ok((DescriptorListOrNone){false});
  DescriptorListOrNone found = {true};
  for (struct dirent *entry; (int64_t)found.value.size < most && (entry = readdir(folder));) {
    if (entry->d_name[0] == '.') continue;

    // It may also fail because it has just been closed, or is a file whose path is too long.
    char target[64] = "";
    ssize_t size = readlinkat(dirfd(folder), entry->d_name, target, sizeof target - 1);
    if (size < 0 && errno == EACCES) {
      found = (DescriptorListOrNone){false};
      break;
    }

    Descriptor next = {Descriptor_other};
    if (sscanf(target, "pipe:[%" SCNu64, &next.pipe) == 1) next.kind = Descriptor_pipe;
    if (sscanf(target, "socket:[%" SCNu64, &next.socket) == 1) next.kind = Descriptor_socket;
    stet_push(&found.value, next);
  }

  closedir(folder);
  return ok(found);
}

static StetOutcome kernel_hold_to_share(StetOutcome ok(void)) {
  // Stet's runtime has turned this off, and the watcher needs it on to count the descriptors.
  if (prctl(PR_SET_DUMPABLE, 1) < 0) return stet_fail("its memory couldn't be measured: %m");
  if (add_filter(share_rules, COUNT(share_rules), SECCOMP_RET_ALLOW, 0) < 0) {
    return stet_fail("the kernel refused a seccomp filter: %m");
  }

  return ok();
}

static StetOutcome blame_step(const char *what) {
  char message[256];
  snprintf(message, sizeof message, "%s: %m", what);
  return fail_with_BadStep((BadStep){stet_string(message)});
}

// What's in the working folder is the student's doing, but the disk that it's on isn't.
static StetOutcome fail_in_folder(const char *what) {
  bool is_machines =
    errno == ENOSPC || errno == EDQUOT || errno == EIO || errno == EROFS || errno == ENOMEM;
  return is_machines ? stet_fail("%s: %m", what) : blame_step(what);
}

static StetOutcome kernel_run_build(TextList command, TextList readable, StetOutcome ok(uint8_t)) {
  if (!has_landlock()) return stet_fail("--build needs version 6 of Landlock (Linux 6.12)");
  if (!can_read_children()) return stet_fail("--build needs kernel.yama.ptrace_scope below 2");

  Build build = {stet_allocate((command.size + 1) * sizeof(char *)), readable};
  for (size_t i = 0; i < command.size; i++) build.command[i] = (char *)command.data[i].data;

  // Temporary files are kept inside the working folder, so they're hidden and removed as it is.
  char temporary[PATH_MAX + 16];
  if (!getcwd(build.folder, sizeof build.folder)) return fail_in_folder("no working folder");
  snprintf(temporary, sizeof temporary, "%s/.tmp-XXXXXX", build.folder);
  if (!mkdtemp(temporary) || setenv("TMPDIR", temporary, true) < 0) {
    return fail_in_folder("no folder for temporary files");
  }

  if (!start(&build)) {
    const char *what = "the kernel refused the sandbox";
    StetOutcome failure = errno == E2BIG ? blame_step(what) : stet_fail("%s: %m", what);
    rmdir(temporary);
    return failure;
  }

  int status = supervise(&build);
  kill_leftovers();
  rmdir(temporary);
  if (WIFEXITED(status)) return ok(WEXITSTATUS(status));
  die_of(WTERMSIG(status));
  return ok(128 + WTERMSIG(status));
}

static void kernel_write_note(Text path, Text text) {
  int note = open(path.data, O_WRONLY | O_CREAT | O_EXCL | O_CLOEXEC, 0600);
  if (note < 0) return;
  dprintf(note, "%s", text.data);
  close(note);
}
