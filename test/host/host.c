// Sorts frames as an engine's job would, on a thread that has 64 KiB of stack, and prints the most
// that a sort took.

#include "engine.h"
#include <pthread.h>
#include <stdio.h>
#include <stdlib.h>
#include <string.h>
#include <sys/mman.h>

#define EXPECT(condition) \
  do { \
    if (!(condition)) { \
      fprintf(stderr, "host.c:%d: expected %s\n", __LINE__, #condition); \
      exit(1); \
    } \
  } while (0)

enum { stack_size = 64 * 1024, guard_size = 64 * 1024, paint = 0xa5 };

// The stack grows down from its end, and going past its start is a segmentation fault.
static unsigned char *stack;
static long most_stack_used;

typedef struct {
  engine_Frame *frame;
  bool wants_batches;
  int64_t passes;
  unsigned char *stack_top;
} Job;

static void *run_job(void *argument) {
  Job *job = argument;
  job->stack_top = __builtin_frame_address(0);
  job->passes =
    job->wants_batches ? engine_Frame_sort_and_batch(job->frame) : engine_Frame_sort(job->frame);
  return NULL;
}

// Returns the number of passes.
static int64_t sort_on_small_stack(engine_Frame *frame, bool wants_batches) {
  Job job = {.frame = frame, .wants_batches = wants_batches};
  pthread_attr_t attributes;
  pthread_t thread;
  memset(stack, paint, stack_size);
  EXPECT(pthread_attr_init(&attributes) == 0);
  EXPECT(pthread_attr_setstack(&attributes, stack, stack_size) == 0);
  EXPECT(pthread_create(&thread, &attributes, run_job, &job) == 0);
  EXPECT(pthread_join(thread, NULL) == 0);
  pthread_attr_destroy(&attributes);

  unsigned char *deepest = stack;
  while (*deepest == paint) deepest++;
  if (job.stack_top - deepest > most_stack_used) most_stack_used = job.stack_top - deepest;
  return job.passes;
}

static bool has_batch(const engine_Frame *frame, int number, engine_Batch expected) {
  engine_BatchOrNone batch = engine_Frame_batch(frame, number);
  return batch.is_some && batch.value.kind == expected.kind
    && batch.value.material == expected.material && batch.value.start == expected.start
    && batch.value.count == expected.count;
}

static void new_city(engine_Frame *frame, int size) {
  engine_Frame_new(frame);
  for (int i = 0; i < size; i++) engine_Frame_add(frame, engine_Kind_solid, i % 200, i % 100, 0, i);
}

static void test_city(int size, uint32_t last_id, bool wants_batches) {
  engine_Frame frame;
  new_city(&frame, size);
  EXPECT(sort_on_small_stack(&frame, wants_batches) == 2);
  for (int i = 0; i < 3; i++) EXPECT(engine_Frame_id_at(&frame, i) == 200u * i);
  EXPECT(engine_Frame_id_at(&frame, size - 1) == last_id);
  EXPECT(engine_Frame_batch_count(&frame) == (wants_batches ? 200 : 0));
  engine_drop_Frame(&frame);
}

static void test_large_ids(bool wants_batches) {
  engine_Frame frame;
  engine_Frame_new(&frame);
  for (int i = 0; i < 100000; i++) {
    engine_Frame_add(&frame, engine_Kind_solid, i % 200, 10 * (i % 200), 0, 4000000000u + i);
  }

  EXPECT(sort_on_small_stack(&frame, wants_batches) == 3);
  EXPECT(engine_Frame_id_at(&frame, 0) == 4000000000u);
  EXPECT(engine_Frame_id_at(&frame, 99999) == 4000099999u);
  EXPECT(engine_Frame_batch_count(&frame) == (wants_batches ? 200 : 0));
  if (wants_batches) {
    EXPECT(has_batch(&frame, 199, (engine_Batch){engine_Kind_solid, 1990, 99500, 500}));
  }

  engine_drop_Frame(&frame);
}

static void test_city_with_an_overlay(bool wants_batches) {
  engine_Frame frame;
  new_city(&frame, 100000);
  engine_Frame_add(&frame, engine_Kind_overlay, 0, 9, 0, 100000);
  EXPECT(sort_on_small_stack(&frame, wants_batches) == 3);
  EXPECT(engine_Frame_id_at(&frame, 500) == 100000);
  EXPECT(engine_Frame_batch_count(&frame) == (wants_batches ? 201 : 0));
  if (wants_batches) EXPECT(has_batch(&frame, 1, (engine_Batch){engine_Kind_overlay, 9, 500, 1}));
  engine_drop_Frame(&frame);
}

#define ANY_OF(...) ((int[]){__VA_ARGS__})[rand() % (sizeof (int[]){__VA_ARGS__} / sizeof(int))]

// These choices lead to the narrow and wide passes. large_frames.stet checks such frames' order.
static void sort_any_frame(int size) {
  int layers = ANY_OF(1, 256, 65536), materials = ANY_OF(1, 40, 400, 2048, 65536);
  int kinds = ANY_OF(1, 1, 1, 3), depths = ANY_OF(1, 1, 1, 1 << 24), id_step = ANY_OF(1, 1 << 22);
  engine_Frame frame;
  engine_Frame_new(&frame);
  for (uint32_t i = 0; i < (uint32_t)size; i++) {
    int layer = rand() % 2 ? 0 : rand() % layers, material = rand() % materials;
    engine_Frame_add(&frame, rand() % kinds, layer, material, rand() % depths, i * id_step);
  }

  sort_on_small_stack(&frame, rand() % 2);
  engine_drop_Frame(&frame);
}

int main(void) {
  unsigned char *pages =
    mmap(NULL, guard_size + stack_size, PROT_NONE, MAP_PRIVATE | MAP_ANONYMOUS, -1, 0);
  EXPECT(pages != MAP_FAILED);
  stack = pages + guard_size;
  EXPECT(mprotect(stack, stack_size, PROT_READ | PROT_WRITE) == 0);

  for (int wants_batches = 0; wants_batches <= 1; wants_batches++) {
    test_city(2499, 2399, wants_batches);
    test_city(2500, 2399, wants_batches);
    test_city(100000, 99999, wants_batches);
    test_large_ids(wants_batches);
    test_city_with_an_overlay(wants_batches);
  }

  for (int i = 0; i < 1000; i++) sort_any_frame(ANY_OF(0, 1, 100, 2499, 2500, 20000));
  for (int i = 0; i < 10; i++) sort_any_frame(ANY_OF(1 << 21, (1 << 21) + 1));
  printf("a sort took at most %ld bytes of stack\n", most_stack_used);
}
