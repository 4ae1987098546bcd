// A student's program that fills this much memory, and then waits: fill MEBIBYTES [SECONDS]
#include <stdlib.h>
#include <unistd.h>

int main(int count, char **words) {
  long bytes = atol(words[1]) << 20;
  volatile char *memory = malloc(bytes);
  for (long i = 0; i < bytes; i += 4096) memory[i] = 1;
  if (count > 2) usleep(atof(words[2]) * 1e6);
}
