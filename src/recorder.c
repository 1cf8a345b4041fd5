// The C side of recorder.stet. It only converts between Stet's lists and the model's calls.
// files: legacy
// cc: -Ilegacy legacy/ssr.c
#include "ssr.h"
#include "stet.h"

static struct ssr *model(Recorder *self) { return (struct ssr *)self; }

static void collect(void *blocks, struct ssr_block block) {
  stet_push((BlockList *)blocks, (Block){.observation = block.observation, .index = block.index});
}

static StetOutcome recorder_Recorder_open(U32List area_sizes, StetOutcome ok(Recorder *result)) {
  struct ssr *ssr = ssr_open(area_sizes.data, area_sizes.size);
  return ssr ? ok((Recorder *)ssr) : fail_with_OutOfMemory((OutOfMemory){0});
}

static void recorder_free_Recorder(Recorder *self) { ssr_close(model(self)); }

static void add_to_spans(SpanList *spans, struct ssr_block block) {
  Span *span = spans->size > 0 ? &spans->data[spans->size - 1] : NULL;
  if (span && span->observation == block.observation && span->last + 1 == block.index) {
    span->last = block.index;
  } else {
    stet_push(spans, (Span){.observation = block.observation, .first = block.index,
                            .last = block.index});
  }
}

static StetOutcome recorder_Recorder_record(Recorder *self, int64_t area, uint32_t observation,
                                            uint32_t size, bool is_protected,
                                            StetOutcome ok(Recording result)) {
  Recording recording = {0};
  for (; recording.stored < size; recording.stored++) {
    struct ssr_block block = {observation, recording.stored}, overwritten;
    enum ssr_outcome outcome = ssr_record(model(self), area, block, is_protected, &overwritten);
    if (outcome == SSR_NO_MEMORY) return fail_with_OutOfMemory((OutOfMemory){0});
    if (outcome == SSR_REFUSED) break;  // Only a contact makes room, so the rest can't fit.
    if (outcome == SSR_OVERWROTE) add_to_spans(&recording.overwritten, overwritten);
  }

  return ok(recording);
}

static void write_next(void *next, struct ssr_block block) {
  *(*(Block **)next)++ = (Block){.observation = block.observation, .index = block.index};
}

// This runs at every contact, and counting first is quicker than growing a list.
static BlockList recorder_Recorder_contents(Recorder *self) {
  size_t count = ssr_count(model(self));
  Block *blocks = stet_allocate(count * sizeof *blocks), *next = blocks;
  ssr_list(model(self), write_next, &next);
  return (BlockList){.data = blocks, .size = count};
}

static BlockList recorder_Recorder_area_contents(Recorder *self, int64_t area) {
  size_t count = ssr_count_area(model(self), area);
  Block *blocks = stet_allocate(count * sizeof *blocks), *next = blocks;
  ssr_list_area(model(self), area, write_next, &next);
  return (BlockList){.data = blocks, .size = count};
}

static struct ssr_block *labels_of(BlockList blocks) {
  struct ssr_block *labels = stet_allocate(blocks.size * sizeof *labels);
  for (size_t i = 0; i < blocks.size; i++) {
    labels[i] = (struct ssr_block){blocks.data[i].observation, blocks.data[i].index};
  }

  return labels;
}

static void recorder_Recorder_erase(Recorder *self, BlockList blocks) {
  ssr_erase(model(self), labels_of(blocks), blocks.size);
}

static StetOutcome recorder_Recorder_resize(Recorder *self, int64_t area, uint32_t size,
                                            BlockList overwritten, StetOutcome ok(void)) {
  bool fits = ssr_resize(model(self), area, size, labels_of(overwritten), overwritten.size);
  return fits ? ok() : fail_with_OutOfMemory((OutOfMemory){0});
}

static BlockList recorder_Recorder_play_back(Recorder *self, uint32_t capacity) {
  BlockList sent = {0};
  ssr_play_back(model(self), capacity, collect, &sent);
  return sent;
}

static BlockList recorder_Recorder_acknowledge(Recorder *self, BoolList acknowledged) {
  BlockList erased = {0};
  ssr_acknowledge(model(self), acknowledged.data, acknowledged.size, collect, &erased);
  return erased;
}
