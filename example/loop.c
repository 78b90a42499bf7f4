// A benchmark for the README's example. It's a few times slower if its loop isn't vectorized.
#include <stdio.h>

unsigned totals[4096], steps[4096];

int main(void) {
  unsigned sum = 0;
  for (unsigned round = 0; round < 40000; round++) {
    for (int i = 0; i < 4096; i++) totals[i] += steps[i] + round;
    sum += totals[round % 4096];
  }
  printf("%u\n", sum);
}
