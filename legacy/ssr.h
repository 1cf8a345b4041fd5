/*
 * Mission control's ground model of the solid-state recorder (SSR).
 *
 * The recorder is divided into circular storage areas. Each remembers a write position, where the
 * next block goes, and a read position, where its oldest block is. The model holds only the blocks'
 * labels, and not their data, and room that's never used takes no memory. It knows nothing of
 * Stet.
 */
#ifndef SSR_H
#define SSR_H

#include <stdbool.h>
#include <stddef.h>
#include <stdint.h>

struct ssr;

/* Neighboring blocks of one observation, by their places in it from 0. They share one label. */
struct ssr_span {
  uint32_t observation;
  uint32_t first;
  uint32_t last;
};

/* Receives each of the spans that a call reports, along with the caller's context. */
typedef void ssr_visitor(void *context, struct ssr_span span);

/*
 * Every size has to be at least 1. Returns NULL if there isn't enough memory. A later call that
 * runs out may stop halfway, so close the model then.
 */
struct ssr *ssr_open(const uint32_t *area_sizes, size_t area_count);
void ssr_close(struct ssr *ssr);

/*
 * Stores an observation of at least one block at an area's write position. In a full area each
 * block replaces the oldest, which is reported. But if the oldest block is protected, the rest are
 * refused. So are all in an area that holds more than its size, as one may after ssr_resize. Sets
 * *stored to how many blocks went in, including any that the same observation then overwrote.
 * Returns false if there isn't enough memory.
 */
bool ssr_record(struct ssr *ssr, size_t area_number, uint32_t observation, uint32_t size,
                bool is_protected, uint32_t *stored, ssr_visitor *overwritten, void *context);

/* Returns how many spans are stored, in all of the areas. */
size_t ssr_count_spans(const struct ssr *ssr);

/* Reports every stored block, an area at a time and oldest first. */
void ssr_list(const struct ssr *ssr, ssr_visitor *visit, void *context);

/* These do the same for one area. */
uint32_t ssr_count_area_spans(const struct ssr *ssr, size_t area_number);
void ssr_list_area(const struct ssr *ssr, size_t area_number, ssr_visitor *visit, void *context);

/*
 * Erases the listed blocks, wherever they are and even if they're protected. The gaps are closed,
 * so their room can be used at once. This reorders `spans`, which mustn't overlap. Returns false if
 * there isn't enough memory.
 */
bool ssr_erase(struct ssr *ssr, struct ssr_span *spans, size_t span_count);

/*
 * Gives an area a new size, of at least 1, and drops its `overwritten` blocks as ssr_erase would.
 * The caller picks them, since the model doesn't know what has been delivered. The others stay in
 * order, even if they don't fit.
 */
bool ssr_resize(struct ssr *ssr, size_t area_number, uint32_t size, struct ssr_span *overwritten,
                size_t span_count);

/*
 * The old playback decision. Sends up to `capacity` blocks, taking the areas in order, and each
 * from its read position. Call ssr_acknowledge next, before anything changes the recorder.
 */
void ssr_play_back(struct ssr *ssr, uint32_t capacity, ssr_visitor *send, void *context);

/*
 * The old erase decision. `acknowledged` has a flag for each block that was just sent. Each read
 * position moves up to its area's first unacknowledged block, and the blocks that it passes are
 * erased and reported. A position can't remember a gap, so whatever follows will be sent again.
 */
void ssr_acknowledge(struct ssr *ssr, const bool *acknowledged, size_t slot_count,
                     ssr_visitor *erased, void *context);

#endif
