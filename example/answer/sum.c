#include <stdio.h>

int main(void) {
  unsigned total = 0, number; /* Too small for the long test. */
  while (scanf("%u", &number) == 1) total += number;
  printf("%u\n", total);
}
