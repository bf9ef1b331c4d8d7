// A real 32-bit process for the scripts to look at. It needs no C library.
//
// It reads system calls from standard input, as six words each, makes them, and writes back each
// result. Call number 0 makes it change its map until it's killed.
typedef unsigned word;

enum { READ = 3, WRITE = 4, EXIT = 1, NANOSLEEP = 162, MREMAP = 163 };
enum { PAGE = 4096, MAY_MOVE_TO_FIXED = 3, PLACES = 65536 };

static word call(word number, word a, word b, word c, word d, word e) {
  word result;
  // The sixth argument is mmap's offset, which is always 0.
  __asm__ volatile("push %%ebp; xor %%ebp, %%ebp; int $0x80; pop %%ebp"
                   : "=a"(result)
                   : "a"(number), "b"(a), "c"(b), "d"(c), "S"(d), "D"(e)
                   : "memory");
  return result;
}

static void step(word base, word from) {
  call(MREMAP, base + from % PLACES * PAGE, PAGE, PAGE, MAY_MOVE_TO_FIXED,
       base + (from + 1) % PLACES * PAGE);
}

// Walks two pages upward in bursts. The low one is never more than a step ahead of the high one.
static void walk(word low, word high) {
  word rest[2] = {0, 50000000};
  for (word steps = 0;; steps++) {
    step(low, steps);
    step(high, steps);
    if (steps % 5000 == 4999) call(NANOSLEEP, (word)rest, 0, 0, 0, 0);
  }
}

void _start(void) {
  word in[6];
  while (call(READ, 0, (word)in, sizeof in, 0, 0) == sizeof in) {
    if (in[0] == 0) walk(in[1], in[2]);
    word result = call(in[0], in[1], in[2], in[3], in[4], in[5]);
    call(WRITE, 1, (word)&result, sizeof result, 0, 0);
  }
  call(EXIT, 0, 0, 0, 0, 0);
}
