#include "ssr.h"

#include <assert.h>
#include <stdlib.h>
#include <string.h>

struct cell {
  struct ssr_span span;
  bool is_protected;
};

/* A ring of cells, each of which holds one span. */
struct area {
  struct cell *cells;
  uint32_t cell_count; /* Cells are added as they're needed. */
  uint32_t read;
  uint32_t write;
  uint32_t cells_used; /* The two positions are equal both when no cell is used and when all are. */
  uint32_t size_in_blocks;
  uint32_t blocks_held;
  uint32_t blocks_in_flight; /* Those that were sent in the contact that's under way. */
};

struct ssr {
  size_t cells_used;
  size_t area_count;
  struct area areas[];
};

static uint32_t blocks_in(struct ssr_span span) { return span.last - span.first + 1; }

/* Returns the span's first blocks, up to `max_blocks`, which is at least 1. */
static struct ssr_span front_of(struct ssr_span span, uint32_t max_blocks) {
  if (blocks_in(span) > max_blocks) span.last = span.first + max_blocks - 1;
  return span;
}

static uint32_t advance(const struct area *area, uint32_t position, uint32_t steps) {
  uint32_t to_end = area->cell_count - position;
  return steps < to_end ? position + steps : steps - to_end;
}

/* Returns the cell that's `offset` places past the read position. */
static struct cell *cell_at(const struct area *area, uint32_t offset) {
  return &area->cells[advance(area, area->read, offset)];
}

/* Opens a gap between the two positions, which have met. Returns false if there's no memory. */
static bool add_cells(struct area *area) {
  uint32_t count = 2 * area->cell_count + 1; /* This ends at UINT32_MAX, which holds any area. */
  struct cell *cells = realloc(area->cells, count * sizeof *cells);
  if (!cells) return false;

  uint32_t to_end = area->cell_count - area->read;
  memmove(cells + count - to_end, cells + area->read, to_end * sizeof *cells);
  area->cells = cells;
  area->cell_count = count;
  area->read = (count - to_end) % count;
  return true;
}

/* Returns false if there's no memory. */
static bool append(struct ssr *ssr, struct area *area, struct cell cell) {
  if (area->cells_used == area->cell_count && !add_cells(area)) return false;

  area->cells[area->write] = cell;
  area->write = advance(area, area->write, 1);
  area->blocks_held += blocks_in(cell.span);
  area->cells_used++;
  ssr->cells_used++;
  return true;
}

/* Takes up to `max_blocks` from the oldest cell. */
static struct ssr_span release_oldest(struct ssr *ssr, struct area *area, uint32_t max_blocks) {
  struct ssr_span *oldest = &area->cells[area->read].span;
  struct ssr_span released = front_of(*oldest, max_blocks);
  area->blocks_held -= blocks_in(released);
  if (released.last < oldest->last) {
    oldest->first = released.last + 1;
  } else {
    area->read = advance(area, area->read, 1);
    area->cells_used--;
    ssr->cells_used--;
  }

  return released;
}

struct ssr *ssr_open(const uint32_t *area_sizes, size_t area_count) {
  struct ssr *ssr = calloc(1, sizeof *ssr + area_count * sizeof ssr->areas[0]);
  if (!ssr) return NULL;

  ssr->area_count = area_count;
  for (size_t i = 0; i < area_count; i++) {
    assert(area_sizes[i] >= 1);
    ssr->areas[i].size_in_blocks = area_sizes[i];
  }

  return ssr;
}

void ssr_close(struct ssr *ssr) {
  for (size_t i = 0; i < ssr->area_count; i++) free(ssr->areas[i].cells);
  free(ssr);
}

bool ssr_record(struct ssr *ssr, size_t area_number, uint32_t observation, uint32_t size,
                bool is_protected, uint32_t *stored, ssr_visitor *overwritten, void *context) {
  assert(area_number < ssr->area_count && size >= 1);
  struct area *area = &ssr->areas[area_number];
  *stored = 0;
  if (area->blocks_held > area->size_in_blocks) return true;

  uint32_t room = area->size_in_blocks - area->blocks_held;
  while (room < size && area->cells_used > 0 && !area->cells[area->read].is_protected) {
    struct ssr_span oldest = release_oldest(ssr, area, size - room);
    overwritten(context, oldest);
    room += blocks_in(oldest);
  }

  if (room == 0) return true;

  struct ssr_span span = {observation, 0, size - 1};
  if (room < size && area->cells_used == 0 && !is_protected) {
    /* It wraps around onto its own start. */
    span.first = size - room;
    overwritten(context, (struct ssr_span){observation, 0, span.first - 1});
  }

  /*
   * Every block up to the last that's kept went in. If the observation wrapped, that counts those
   * before span.first, which it has already overwritten. Only the blocks after it were refused.
   */
  span = front_of(span, room);
  *stored = span.last + 1;
  return append(ssr, area, (struct cell){span, is_protected});
}

size_t ssr_count_spans(const struct ssr *ssr) { return ssr->cells_used; }

uint32_t ssr_count_area_spans(const struct ssr *ssr, size_t area_number) {
  assert(area_number < ssr->area_count);
  return ssr->areas[area_number].cells_used;
}

static void list_area(const struct area *area, ssr_visitor *visit, void *context) {
  for (uint32_t offset = 0; offset < area->cells_used; offset++) {
    visit(context, cell_at(area, offset)->span);
  }
}

void ssr_list(const struct ssr *ssr, ssr_visitor *visit, void *context) {
  for (size_t i = 0; i < ssr->area_count; i++) list_area(&ssr->areas[i], visit, context);
}

void ssr_list_area(const struct ssr *ssr, size_t area_number, ssr_visitor *visit, void *context) {
  assert(area_number < ssr->area_count);
  list_area(&ssr->areas[area_number], visit, context);
}

/* Whether all of `a` comes before all of `b`, by observation and then by index. */
static bool precedes(const struct ssr_span *a, const struct ssr_span *b) {
  return a->observation != b->observation ? a->observation < b->observation : a->last < b->first;
}

static int compare_spans(const void *a, const void *b) { return precedes(b, a) - precedes(a, b); }

/* Counts the `sorted` spans that precede `span`. */
static size_t count_before(const struct ssr_span *sorted, size_t span_count, struct ssr_span span) {
  size_t low = 0, high = span_count;
  while (low < high) {
    size_t middle = low + (high - low) / 2;
    if (precedes(&sorted[middle], &span)) {
      low = middle + 1;
    } else {
      high = middle;
    }
  }

  return low;
}

/* Appends the pieces of a cell that lie between the `sorted` spans. */
static bool append_remains(struct ssr *ssr, struct area *area, struct cell cell,
                           const struct ssr_span *sorted, size_t span_count) {
  size_t at = count_before(sorted, span_count, cell.span);
  for (; at < span_count && !precedes(&cell.span, &sorted[at]); at++) {
    if (cell.span.first < sorted[at].first) {
      struct cell piece = cell;
      piece.span.last = sorted[at].first - 1;
      if (!append(ssr, area, piece)) return false;
    }

    if (sorted[at].last >= cell.span.last) return true;
    cell.span.first = sorted[at].last + 1;
  }

  return append(ssr, area, cell);
}

/* A cell may split, so each in turn is taken from the read position and written back. */
static bool erase_from(struct ssr *ssr, struct area *area, const struct ssr_span *sorted,
                       size_t span_count) {
  for (uint32_t cells_left = area->cells_used; cells_left > 0; cells_left--) {
    struct cell cell = area->cells[area->read];
    release_oldest(ssr, area, blocks_in(cell.span));
    if (!append_remains(ssr, area, cell, sorted, span_count)) return false;
  }

  return true;
}

bool ssr_erase(struct ssr *ssr, struct ssr_span *spans, size_t span_count) {
  if (span_count == 0) return true;
  qsort(spans, span_count, sizeof *spans, compare_spans);

  for (size_t i = 0; i < ssr->area_count; i++) {
    if (!erase_from(ssr, &ssr->areas[i], spans, span_count)) return false;
  }

  return true;
}

bool ssr_resize(struct ssr *ssr, size_t area_number, uint32_t size, struct ssr_span *overwritten,
                size_t span_count) {
  assert(area_number < ssr->area_count && size >= 1);
  struct area *area = &ssr->areas[area_number];
  area->size_in_blocks = size;
  if (span_count == 0) return true;

  qsort(overwritten, span_count, sizeof *overwritten, compare_spans);
  return erase_from(ssr, area, overwritten, span_count);
}

void ssr_play_back(struct ssr *ssr, uint32_t capacity, ssr_visitor *send, void *context) {
  for (size_t i = 0; i < ssr->area_count; i++) {
    struct area *area = &ssr->areas[i];
    area->blocks_in_flight = area->blocks_held < capacity ? area->blocks_held : capacity;
    capacity -= area->blocks_in_flight;
    for (uint32_t offset = 0, blocks_left = area->blocks_in_flight; blocks_left > 0; offset++) {
      struct ssr_span span = front_of(cell_at(area, offset)->span, blocks_left);
      send(context, span);
      blocks_left -= blocks_in(span);
    }
  }
}

void ssr_acknowledge(struct ssr *ssr, const bool *acknowledged, size_t slot_count,
                     ssr_visitor *erased, void *context) {
  size_t first_slot = 0;
  for (size_t i = 0; i < ssr->area_count; i++) {
    struct area *area = &ssr->areas[i];
    assert(area->blocks_in_flight <= slot_count - first_slot);
    uint32_t blocks_passed = 0;
    while (blocks_passed < area->blocks_in_flight && acknowledged[first_slot + blocks_passed]) {
      blocks_passed++;
    }

    while (blocks_passed > 0) {
      struct ssr_span span = release_oldest(ssr, area, blocks_passed);
      erased(context, span);
      blocks_passed -= blocks_in(span);
    }

    first_slot += area->blocks_in_flight;
    area->blocks_in_flight = 0;
  }
}
