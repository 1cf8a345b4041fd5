#include "ssr.h"

#include <assert.h>
#include <stdlib.h>
#include <string.h>

struct cell {
  struct ssr_block block;
  bool is_protected;
};

struct area {
  struct cell *cells;
  uint32_t size;
  uint32_t cell_count; /* Cells are added as they're needed. */
  uint32_t read;
  uint32_t write;
  uint32_t used; /* The two positions are equal both when the area is empty and when it's full. */
  uint32_t in_flight; /* How many blocks were sent in the contact that's under way. */
};

struct ssr {
  size_t area_count;
  struct area areas[];
};

static uint32_t advance(const struct area *area, uint32_t position, uint32_t steps) {
  uint32_t to_end = area->cell_count - position;
  return steps < to_end ? position + steps : steps - to_end;
}

/* Returns the cell that's `offset` places past the read position. */
static struct cell *cell_at(const struct area *area, uint32_t offset) {
  return &area->cells[advance(area, area->read, offset)];
}

/* Opens a gap between the two positions, which have met. Returns false if there's no memory. */
static bool add_cells(struct area *area) {
  uint32_t count = area->cell_count < area->size / 2 ? 2 * area->cell_count + 1 : area->size;
  struct cell *cells = realloc(area->cells, count * sizeof *cells);
  if (!cells) return false;

  uint32_t to_end = area->cell_count - area->read;
  memmove(cells + count - to_end, cells + area->read, to_end * sizeof *cells);
  area->cells = cells;
  area->cell_count = count;
  area->read = (count - to_end) % count;
  return true;
}

static struct ssr_block release_oldest(struct area *area) {
  struct ssr_block block = area->cells[area->read].block;
  area->read = advance(area, area->read, 1);
  area->used--;
  return block;
}

struct ssr *ssr_open(const uint32_t *area_sizes, size_t area_count) {
  struct ssr *ssr = calloc(1, sizeof *ssr + area_count * sizeof ssr->areas[0]);
  if (!ssr) return NULL;

  ssr->area_count = area_count;
  for (size_t i = 0; i < area_count; i++) {
    assert(area_sizes[i] >= 1);
    ssr->areas[i].size = area_sizes[i];
  }

  return ssr;
}

void ssr_close(struct ssr *ssr) {
  for (size_t i = 0; i < ssr->area_count; i++) free(ssr->areas[i].cells);
  free(ssr);
}

enum ssr_outcome ssr_record(struct ssr *ssr, size_t area_number, struct ssr_block block,
                            bool is_protected, struct ssr_block *overwritten) {
  assert(area_number < ssr->area_count);
  struct area *area = &ssr->areas[area_number];
  enum ssr_outcome outcome = SSR_STORED;

  if (area->used >= area->size) {
    if (area->used > area->size || area->cells[area->read].is_protected) return SSR_REFUSED;
    *overwritten = release_oldest(area);
    outcome = SSR_OVERWROTE;
  }

  if (area->used == area->cell_count && !add_cells(area)) return SSR_NO_MEMORY;
  area->cells[area->write] = (struct cell){block, is_protected};
  area->write = advance(area, area->write, 1);
  area->used++;
  return outcome;
}

size_t ssr_count(const struct ssr *ssr) {
  size_t count = 0;
  for (size_t i = 0; i < ssr->area_count; i++) count += ssr->areas[i].used;
  return count;
}

uint32_t ssr_count_area(const struct ssr *ssr, size_t area_number) {
  assert(area_number < ssr->area_count);
  return ssr->areas[area_number].used;
}

static void list_area(const struct area *area, ssr_visitor *visit, void *context) {
  for (uint32_t offset = 0; offset < area->used; offset++) {
    visit(context, cell_at(area, offset)->block);
  }
}

void ssr_list(const struct ssr *ssr, ssr_visitor *visit, void *context) {
  for (size_t i = 0; i < ssr->area_count; i++) list_area(&ssr->areas[i], visit, context);
}

void ssr_list_area(const struct ssr *ssr, size_t area_number, ssr_visitor *visit, void *context) {
  assert(area_number < ssr->area_count);
  list_area(&ssr->areas[area_number], visit, context);
}

static int compare_blocks(const void *left, const void *right) {
  const struct ssr_block *a = left, *b = right;
  if (a->observation != b->observation) return a->observation < b->observation ? -1 : 1;
  return (a->index > b->index) - (a->index < b->index);
}

void ssr_erase(struct ssr *ssr, struct ssr_block *blocks, size_t count) {
  if (count == 0) return;
  qsort(blocks, count, sizeof *blocks, compare_blocks);

  for (size_t i = 0; i < ssr->area_count; i++) {
    struct area *area = &ssr->areas[i];
    uint32_t kept = 0;
    for (uint32_t offset = 0; offset < area->used; offset++) {
      struct cell cell = *cell_at(area, offset);
      if (!bsearch(&cell.block, blocks, count, sizeof *blocks, compare_blocks)) {
        *cell_at(area, kept++) = cell;
      }
    }

    area->used = kept;
    area->write = advance(area, area->read, kept);
  }
}

bool ssr_resize(struct ssr *ssr, size_t area_number, uint32_t size,
                const struct ssr_block *overwritten, size_t count) {
  assert(area_number < ssr->area_count);
  struct area *area = &ssr->areas[area_number];
  assert(size >= 1 && count <= area->used);

  uint32_t used = area->used - (uint32_t)count;
  struct area resized = {.size = size, .cell_count = used > 0 ? used : 1};
  resized.cells = malloc(resized.cell_count * sizeof(struct cell));
  if (!resized.cells) return false;

  size_t next = 0;
  for (uint32_t offset = 0; offset < area->used; offset++) {
    const struct cell *cell = cell_at(area, offset);
    if (next < count && compare_blocks(&cell->block, &overwritten[next]) == 0) {
      next++;
    } else {
      assert(resized.used < used);
      resized.cells[resized.used++] = *cell;
    }
  }

  resized.write = advance(&resized, 0, used);
  free(area->cells);
  *area = resized;
  return true;
}

void ssr_play_back(struct ssr *ssr, uint32_t capacity, ssr_visitor *send, void *context) {
  for (size_t i = 0; i < ssr->area_count; i++) {
    struct area *area = &ssr->areas[i];
    area->in_flight = area->used < capacity ? area->used : capacity;
    capacity -= area->in_flight;
    for (uint32_t offset = 0; offset < area->in_flight; offset++) {
      send(context, cell_at(area, offset)->block);
    }
  }
}

void ssr_acknowledge(struct ssr *ssr, const bool *acknowledged, size_t count, ssr_visitor *erased,
                     void *context) {
  size_t first_slot = 0;
  for (size_t i = 0; i < ssr->area_count; i++) {
    struct area *area = &ssr->areas[i];
    assert(area->in_flight <= count - first_slot);
    for (uint32_t n = 0; n < area->in_flight && acknowledged[first_slot + n]; n++) {
      erased(context, release_oldest(area));
    }

    first_slot += area->in_flight;
    area->in_flight = 0;
  }
}
