// small_disk FOLDER BLOCKS COMMAND... runs the command as if the folder were on a disk of that many
// 4 KiB blocks, where a folder takes at least one. With no command, it prints how many are used.
// Stet's simulated disk counts only the bytes in files. This is for x86-64.
#define _GNU_SOURCE
#include <errno.h>
#include <ftw.h>
#include <stdio.h>
#include <stdlib.h>
#include <sys/ptrace.h>
#include <sys/stat.h>
#include <sys/syscall.h>
#include <sys/user.h>
#include <sys/wait.h>
#include <unistd.h>

static long used;

static long blocks(long bytes) { return (bytes + 4095) / 4096; }

static int count(const char *path, const struct stat *file, int kind) {
  used += S_ISDIR(file->st_mode) && file->st_size < 4096 ? 1 : blocks(file->st_size);
  return 0;
}

static long blocks_used(const char *folder) {
  used = 0;
  ftw(folder, count, 16);
  return used;
}

static long blocks_needed(pid_t thread, const struct user_regs_struct *call) {
  if (call->orig_rax == SYS_mkdirat) return 1;
  if (call->orig_rax != SYS_pwrite64) return 0;

  char path[64];
  struct stat file;
  snprintf(path, sizeof path, "/proc/%d/fd/%d", thread, (int)call->rdi);
  if (stat(path, &file) != 0) return 0;
  return blocks(call->r10 + call->rdx) - blocks(file.st_size);
}

// A refused call is skipped as it begins, and gets its error as it ends.
static void check_call(pid_t thread, const char *folder, long limit) {
  struct user_regs_struct call;
  if (ptrace(PTRACE_GETREGS, thread, 0, &call) != 0 || (long)call.rax != -ENOSYS) return;
  if ((long)call.orig_rax == -1) {
    call.rax = -ENOSPC;
  } else {
    long needed = blocks_needed(thread, &call);
    if (needed <= 0 || blocks_used(folder) + needed <= limit) return;
    call.orig_rax = -1;
  }
  ptrace(PTRACE_SETREGS, thread, 0, &call);
}

int main(int argc, char **argv) {
  if (argc == 2) return printf("%ld\n", blocks_used(argv[1])) < 0;

  pid_t child = fork(), thread;
  if (child == 0) {
    if (ptrace(PTRACE_TRACEME, 0, 0, 0) == 0) execvp(argv[3], argv + 3);
    _exit(127);
  }

  int status;
  while ((thread = waitpid(-1, &status, __WALL)) > 0) {
    if (!WIFSTOPPED(status)) {
      if (thread == child) return WIFEXITED(status) ? WEXITSTATUS(status) : 128;
      continue;
    }

    int signal = WSTOPSIG(status);
    if (signal == (SIGTRAP | 0x80)) {
      check_call(thread, argv[1], atol(argv[2]));
    } else {
      long options = PTRACE_O_TRACESYSGOOD | PTRACE_O_TRACECLONE | PTRACE_O_EXITKILL;
      ptrace(PTRACE_SETOPTIONS, thread, 0, options);
    }
    ptrace(PTRACE_SYSCALL, thread, 0, (signal & 0x7f) == SIGTRAP || signal == SIGSTOP ? 0 : signal);
  }
  return 127;
}
