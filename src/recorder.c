// The C side of recorder.stet. It converts between Stet's lists and the model's calls.
//
// Stet ends this process if it's refused memory for a list or a message. So each function sees
// that there's room before it makes a list, and again before it answers.
// files: legacy
// cc: -Ilegacy legacy/ssr.c
#include <stdlib.h>

#include "ssr.h"
#include "stet.h"

// A list takes up to four times its size as it crosses, counting the labels that are made from it.
// The spare bytes are for the next call and its short lists. test/memory.sh tries both figures.
enum { COPIES_IN_TRANSIT = 4, SPARE_BYTES = 256 * 1024 };

static bool has_room(size_t bytes) {
  void *volatile room = malloc(bytes + SPARE_BYTES);  // A compiler would drop a plain pointer.
  bool is_granted = room != NULL;
  free(room);
  return is_granted;
}

#ifdef __GLIBC__
#include <malloc.h>

// The next call may come on another thread, which can only use the room if they share one heap.
__attribute__((constructor)) static void share_one_heap(void) { mallopt(M_ARENA_MAX, 1); }
#endif

// A call that has no list to return may still have grown the model into the spare bytes. Asking for
// none beyond those finds that out now, and not when Stet is refused them for the next call.
static bool has_spare_room(void) { return has_room(0); }

static bool can_pass(size_t bytes) { return has_room(COPIES_IN_TRANSIT * bytes); }

// Returns NULL if there's no room. The extra byte keeps an empty list from looking like that.
static void *allocate(size_t bytes) { return has_room(bytes) ? stet_allocate(bytes + 1) : NULL; }

static StetOutcome out_of_memory(void) { return fail_with_OutOfMemory((OutOfMemory){0}); }

static StetOutcome recorder_check_room(int64_t bytes, StetOutcome ok(void)) {
  return can_pass(bytes) ? ok() : out_of_memory();
}

static size_t smaller(size_t a, size_t b) { return a < b ? a : b; }

static struct ssr *model(Recorder *self) { return (struct ssr *)self; }

static void collect(void *list, struct ssr_span span) {
  SpanList *spans = list;
  spans->data[spans->size++] =
      (Span){.observation = span.observation, .first = span.first, .last = span.last};
}

static StetOutcome answer(SpanList spans, StetOutcome ok(SpanList result)) {
  return can_pass(spans.size * sizeof(Span)) ? ok(spans) : out_of_memory();
}

static StetOutcome recorder_Recorder_open_unchecked(U32List area_sizes,
                                                    StetOutcome ok(Recorder *result)) {
  struct ssr *ssr = ssr_open(area_sizes.data, area_sizes.size);
  if (ssr && has_spare_room()) return ok((Recorder *)ssr);
  if (ssr) ssr_close(ssr);
  return out_of_memory();
}

static void recorder_free_Recorder(Recorder *self) { ssr_close(model(self)); }

static StetOutcome recorder_Recorder_record(Recorder *self, int64_t area, uint32_t observation,
                                            uint32_t size, bool is_protected,
                                            StetOutcome ok(Recording result)) {
  // Two things limit the spans that are overwritten. At worst they're all that the area holds, and
  // then the observation's own start. And since each new block overwrites at most one block, and a
  // span has at least one, there are no more of them than new blocks.
  size_t spans_held = ssr_count_area_spans(model(self), area);
  size_t max_spans = smaller(spans_held + 1, size);
  Recording recording = {.overwritten.data = allocate(max_spans * sizeof(Span))};
  if (!recording.overwritten.data) return out_of_memory();

  bool fits = ssr_record(model(self), area, observation, size, is_protected, &recording.stored,
                         collect, &recording.overwritten);
  if (!fits) return out_of_memory();

  return can_pass(recording.overwritten.size * sizeof(Span)) ? ok(recording) : out_of_memory();
}

static StetOutcome recorder_Recorder_contents(Recorder *self, StetOutcome ok(SpanList result)) {
  SpanList contents = {.data = allocate(ssr_count_spans(model(self)) * sizeof(Span))};
  if (!contents.data) return out_of_memory();

  ssr_list(model(self), collect, &contents);
  return answer(contents, ok);
}

static StetOutcome recorder_Recorder_area_contents(Recorder *self, int64_t area,
                                                   StetOutcome ok(SpanList result)) {
  SpanList contents = {.data = allocate(ssr_count_area_spans(model(self), area) * sizeof(Span))};
  if (!contents.data) return out_of_memory();

  ssr_list_area(model(self), area, collect, &contents);
  return answer(contents, ok);
}

// Returns NULL if there's no room.
static struct ssr_span *labels_of(SpanList spans) {
  struct ssr_span *labels = allocate(spans.size * sizeof *labels);
  for (size_t i = 0; labels && i < spans.size; i++) {
    Span span = spans.data[i];
    labels[i] = (struct ssr_span){span.observation, span.first, span.last};
  }

  return labels;
}

static StetOutcome recorder_Recorder_erase_unchecked(Recorder *self, SpanList spans,
                                                     StetOutcome ok(void)) {
  struct ssr_span *labels = labels_of(spans);
  bool fits = labels && ssr_erase(model(self), labels, spans.size);
  return fits && has_spare_room() ? ok() : out_of_memory();
}

static StetOutcome recorder_Recorder_resize_unchecked(Recorder *self, int64_t area, uint32_t size,
                                                      SpanList dropped, StetOutcome ok(void)) {
  struct ssr_span *labels = labels_of(dropped);
  bool fits = labels && ssr_resize(model(self), area, size, labels, dropped.size);
  return fits && has_spare_room() ? ok() : out_of_memory();
}

// A contact has no more spans than slots, and no more than are on board.
static Span *allocate_for_contact(Recorder *self, size_t slots) {
  size_t max_spans = smaller(slots, ssr_count_spans(model(self)));
  return allocate(max_spans * sizeof(Span));
}

static StetOutcome recorder_Recorder_play_back(Recorder *self, uint32_t capacity,
                                               StetOutcome ok(SpanList result)) {
  SpanList sent = {.data = allocate_for_contact(self, capacity)};
  if (!sent.data) return out_of_memory();

  ssr_play_back(model(self), capacity, collect, &sent);
  return answer(sent, ok);
}

static StetOutcome recorder_Recorder_acknowledge_unchecked(Recorder *self, BoolList acknowledged,
                                                           StetOutcome ok(SpanList result)) {
  SpanList erased = {.data = allocate_for_contact(self, acknowledged.size)};
  if (!erased.data) return out_of_memory();

  ssr_acknowledge(model(self), acknowledged.data, acknowledged.size, collect, &erased);
  return answer(erased, ok);
}
