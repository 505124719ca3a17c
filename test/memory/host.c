// Gives a store an allocator that counts, and compares the count with the store's own report after
// every write, removal and clone.
#include "pages.h"
#include <stdio.h>
#include <stdlib.h>
#include <string.h>

enum { page_size = 4096, machine_count = 4, frame_count = 4000 };

// Each block has its size before it, in a header that keeps malloc's alignment.
enum { header_size = 16 };

static int64_t held, peak, calls;

static void *counted(size_t *header, size_t size) {
  if (!header) abort();
  *header = size;
  held += size;
  return (char *)header + header_size;
}

static size_t *uncounted(void *block) {
  if (!block) return NULL;
  size_t *header = (size_t *)((char *)block - header_size);
  held -= *header;
  return header;
}

static void *allocate(size_t size) { return counted(malloc(header_size + size), size); }
static void *allocate_zeros(size_t size) { return counted(calloc(1, header_size + size), size); }
static void release(void *block) { free(uncounted(block)); }
static void *resize(void *block, size_t size) {
  return counted(realloc(uncounted(block), header_size + size), size);
}

static uint64_t next_random(uint64_t *state) {
  *state = *state * 6364136223846793005u + 1442695040888963407u;
  return *state >> 33;
}

// A frame's pages have the same noise and then zeros in every machine, and most have a few changes.
// In a quarter of the frames, all but the first machine also differ in one long stretch.
static void make_page(int machine, int frame, uint64_t *rng, uint8_t *page) {
  uint64_t common = frame;
  int noise_size = frame % 3 == 0 ? page_size : next_random(&common) % page_size;
  memset(page, 0, page_size);
  for (int at = 0; at < noise_size; at++) page[at] = next_random(&common);
  if (frame % 4 == 0 && machine > 0) {
    for (int at = 1024; at < 2900; at++) page[at] = next_random(&common);
  }

  for (int changes = next_random(rng) % 4 * 10; changes > 0; changes--) {
    int at = next_random(rng) % page_size;
    page[at] = next_random(rng);
  }
}

static void compare(const pages_Pages *pages) {
  long long reported = pages_Pages_reported_bytes(pages);
  if (reported != held) {
    printf("after %lld calls, it reports %lld bytes and holds %lld\n", (long long)calls, reported,
           (long long)held);
    exit(1);
  }

  calls++;
  if (held > peak) peak = held;
}

static void call_at_random(pages_Pages *pages, int percent_writes, uint64_t *rng) {
  uint8_t page[page_size];
  for (int step = 0; step < 3 * machine_count * frame_count; step++) {
    int machine = next_random(rng) % machine_count;
    int frame = next_random(rng) % frame_count;
    if ((int)(next_random(rng) % 100) < percent_writes) {
      make_page(machine, frame, rng, page);
      if (!pages_Pages_write(pages, machine, frame, (pages_Bytes){page, page_size})) abort();
    } else {
      pages_Pages_remove(pages, machine, frame);
    }

    compare(pages);
  }
}

// Clones come and go beside the first machines, and lose more and more of their frames.
static void clone_at_random(pages_Pages *pages, uint64_t *rng) {
  enum { clone_count = 40 };
  for (int step = 0; step < 25 * clone_count; step++) {
    int source = next_random(rng) % (machine_count + clone_count);
    int target = machine_count + next_random(rng) % clone_count;
    if (!pages_Pages_clone_machine(pages, source, target) && source < machine_count) abort();
    compare(pages);

    uint64_t first = next_random(rng) % frame_count;
    pages_Pages_remove_frames(pages, target, first, first + next_random(rng) % frame_count);
    compare(pages);
  }

  for (int clone = 0; clone < clone_count; clone++) {
    pages_Pages_remove_frames(pages, machine_count + clone, 0, UINT64_MAX);
    compare(pages);
  }
}

int main(void) {
  static const pages_Allocator allocator = {allocate, allocate_zeros, resize, release};
  pages_use_allocator(&allocator);

  pages_Pages pages;
  pages_Pages_new(&pages);
  compare(&pages);

  // The store grows and shrinks twice, so that each table is resized both ways and then reused.
  uint64_t rng = 1;
  for (int round = 0; round < 2; round++) {
    call_at_random(&pages, 90, &rng);
    clone_at_random(&pages, &rng);
    call_at_random(&pages, 2, &rng);
  }

  for (int machine = 0; machine < machine_count; machine++) {
    for (int frame = 0; frame < frame_count; frame++) {
      pages_Pages_remove(&pages, machine, frame);
      compare(&pages);
    }
  }

  printf("%lld reports were exact, up to %lld bytes\n", (long long)calls, (long long)peak);

  // A count that stayed small would mean that the store had gone round the allocator.
  return held == 0 && peak > 8 << 20 ? 0 : 1;
}
