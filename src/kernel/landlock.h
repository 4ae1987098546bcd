// Limits which files a build can reach, and which processes it can signal or inspect.
#include <linux/landlock.h>

// The system's headers may be older than its kernel, so the newer rights are given by number.
enum {
  LANDLOCK_VERSION = 6,
  MOVE_BETWEEN_FOLDERS = 1 << 13,
  TRUNCATE = 1 << 14,
  ALL_FILE_RIGHTS = (1 << 16) - 1,
  SOCKET_AND_SIGNAL_SCOPES = 3,

  READ_FILE = LANDLOCK_ACCESS_FS_READ_FILE | LANDLOCK_ACCESS_FS_EXECUTE,
  READ = READ_FILE | LANDLOCK_ACCESS_FS_READ_DIR,

  // This leaves out symbolic links and special files. A hard link needs the right to move its file.
  EDIT = READ | LANDLOCK_ACCESS_FS_WRITE_FILE | TRUNCATE | MOVE_BETWEEN_FOLDERS |
    LANDLOCK_ACCESS_FS_MAKE_REG | LANDLOCK_ACCESS_FS_REMOVE_FILE |
    LANDLOCK_ACCESS_FS_MAKE_DIR | LANDLOCK_ACCESS_FS_REMOVE_DIR,
};

static bool has_landlock(void) {
  return syscall(SYS_landlock_create_ruleset, NULL, 0, LANDLOCK_CREATE_RULESET_VERSION) >=
    LANDLOCK_VERSION;
}

// A path that can't be opened is left out, as it is without --build.
static bool grant(int ruleset, const char *path, uint64_t rights) {
  int file = open(path, O_PATH | O_CLOEXEC);
  if (file < 0) return true;

  struct stat status;
  if (fstat(file, &status) == 0 && !S_ISDIR(status.st_mode)) rights &= ~LANDLOCK_ACCESS_FS_READ_DIR;
  struct landlock_path_beneath_attr rule = {.allowed_access = rights, .parent_fd = file};
  long result = syscall(SYS_landlock_add_rule, ruleset, LANDLOCK_RULE_PATH_BENEATH, &rule, 0);
  close(file);
  return result == 0;
}

static bool enter_landlock(TextList readable) {
  struct { uint64_t files, network, scopes; } handled =
    {ALL_FILE_RIGHTS, 0, SOCKET_AND_SIGNAL_SCOPES};
  int ruleset = syscall(SYS_landlock_create_ruleset, &handled, sizeof handled, 0);
  if (ruleset < 0) return false;

  for (size_t i = 0; i < readable.size; i++) {
    if (!grant(ruleset, readable.data[i].data, READ)) return false;
  }

  return grant(ruleset, ".", EDIT) &&
    grant(ruleset, "/dev/null", LANDLOCK_ACCESS_FS_READ_FILE | LANDLOCK_ACCESS_FS_WRITE_FILE) &&
    prctl(PR_SET_NO_NEW_PRIVS, 1, 0, 0, 0) == 0 &&
    syscall(SYS_landlock_restrict_self, ruleset, 0) == 0;
}
