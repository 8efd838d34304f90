// Stands in for the software under test. Its arguments are steps, which it takes in order.
#include <dlfcn.h>
#include <fcntl.h>
#include <pthread.h>
#include <stdio.h>
#include <stdlib.h>
#include <string.h>
#include <sys/mman.h>
#include <sys/prctl.h>
#include <unistd.h>

static void check(int ok) { if (!ok) exit(9); }

static void *run(void *line) { check(system(line) == 0); return NULL; }

int main(int argc, char **argv) {
  (void)argc;
  for (char **word = argv + 1; *word; word++) {
    if (!strcmp(*word, "pause")) {
      usleep(300 * 1000);  // Long enough to be sampled on a busy machine.
    } else if (!strcmp(*word, "open")) {
      check(open(*++word, O_RDONLY | O_NONBLOCK) >= 0);
    } else if (!strcmp(*word, "reopen")) {
      check(freopen(*++word, "r", stdin) != NULL);
    } else if (!strcmp(*word, "churn")) {
      word++;
      for (int i = 0; i < 500 * 1000; i++) close(open(*word, O_RDONLY));
    } else if (!strcmp(*word, "map")) {
      int file = open(*++word, O_RDONLY);
      check(mmap(NULL, 1, PROT_READ, MAP_PRIVATE, file, 0) != MAP_FAILED);
      close(file);
    } else if (!strcmp(*word, "load")) {
      check(dlopen(*++word, RTLD_NOW) != NULL);
    } else if (!strcmp(*word, "run")) {
      run(*++word);
    } else if (!strcmp(*word, "exec")) {
      check(execv(word[1], word + 1) != -1);
    } else if (!strcmp(*word, "leave-to-thread")) {
      pthread_t thread;
      check(pthread_create(&thread, NULL, run, *++word) == 0);
      pthread_exit(NULL);
    } else if (!strcmp(*word, "drop-rights")) {
      // The programs that it runs get none of root's capabilities. Other users have none to drop.
      for (int right = 0; prctl(PR_CAPBSET_DROP, right, 0, 0, 0) == 0; right++) {}
    } else if (!strcmp(*word, "daemonize")) {
      if (fork()) return 0;
      setsid();
      if (fork()) return 0;
    } else {
      check(0);
    }
  }
  return 0;
}
