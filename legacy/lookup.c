/* The lookups that the viewer makes. They trust nothing in the index. */
#include "folder_index.h"

#include <stdlib.h>
#include <string.h>

/* Once a read has gone past the end, or a number was too large, `bad` stays set. */
typedef struct {
  const uint8_t *at;
  size_t left;
  int bad;
} reader;

typedef struct {
  uint64_t offset, size, count, first_size;
  uint32_t checksum;
  const uint8_t *first;
} row;

struct fi_index {
  const uint8_t *data;
  row *rows;
  size_t row_count;

  /* The entry that was read last, from which a later path in the same block can be found. */
  int has_entry;
  fi_entry entry;
  fi_buffer path;
  size_t block;
  reader rest;
  uint64_t entries_left;
  fi_buffer sought; /* the path that was asked for last, which the block's earlier entries are before */
};

static uint64_t load(const uint8_t *from, int size) {
  uint64_t n = 0;
  for (int i = 0; i < size; i++) n |= (uint64_t)from[i] << 8 * i;
  return n;
}

static const uint8_t *take(reader *r, uint64_t size) {
  if (size > r->left) r->bad = 1;
  if (r->bad) return NULL;
  r->at += size;
  r->left -= size;
  return r->at - size;
}

static uint64_t take_varint(reader *r) {
  uint64_t n = 0;
  for (int shift = 0; shift < 64; shift += 7) {
    const uint8_t *byte = take(r, 1);
    if (!byte || (shift == 63 && *byte > 1)) break;
    n |= (uint64_t)(*byte & 0x7f) << shift;
    if (*byte < 0x80) return n;
  }
  r->bad = 1;
  return 0;
}

static int64_t take_amount(reader *r) {
  uint64_t n = take_varint(r);
  if (n > INT64_MAX) r->bad = 1;
  return r->bad ? 0 : (int64_t)n;
}

static int read_table(fi_index *index, uint64_t table_at, size_t size) {
  reader table = {index->data + table_at, size - table_at, 0};
  for (size_t i = 0; i < index->row_count; i++) {
    row *r = &index->rows[i];
    r->offset = take_varint(&table);
    r->size = take_varint(&table);
    r->count = take_varint(&table);
    const uint8_t *checksum = take(&table, 4);
    r->first_size = take_varint(&table);
    r->first = take(&table, r->first_size);
    if (table.bad || r->offset > table_at || r->size > table_at - r->offset || r->count == 0) return -1;
    r->checksum = (uint32_t)load(checksum, 4);
  }
  return table.left == 0 ? 0 : -1;
}

int fi_open(const uint8_t *data, size_t size, fi_index **opened, fi_error *error) {
  if (size < FI_HEADER_SIZE || memcmp(data, FI_MAGIC, 8) != 0 || load(data + 32, 4) != fi_crc32(data, 32))
    return fi_fail(error, "the index's header is damaged");
  uint64_t count = load(data + 12, 8), table_at = load(data + 20, 8);
  if (table_at > size || count == 0 || count > size - table_at ||
      load(data + 28, 4) != fi_crc32(data + table_at, size - table_at))
    return fi_fail(error, "the index's table is damaged");

  fi_index *index = calloc(1, sizeof *index);
  if (!index || !(index->rows = calloc(count, sizeof *index->rows))) {
    free(index);
    return fi_fail(error, "out of memory");
  }
  index->data = data;
  index->row_count = count;
  if (read_table(index, table_at, size) < 0) {
    fi_close(index);
    return fi_fail(error, "the index's table is damaged");
  }
  *opened = index;
  return 0;
}

void fi_close(fi_index *index) {
  free(index->rows);
  free(index->path.data);
  free(index->sought.data);
  free(index);
}

static int fail_at_block(fi_index *index, fi_error *error) {
  index->has_entry = 0;
  return fi_fail(error, "block %zu of the index is damaged", index->block);
}

static int read_entry(fi_index *index, fi_error *error) {
  reader *r = &index->rest;
  uint64_t shared = take_varint(r), size = take_varint(r);
  const uint8_t *suffix = take(r, size);
  if (r->bad || shared > index->path.size) return fail_at_block(index, error);
  index->has_entry = 0;
  index->path.size = shared;
  fi_append(&index->path, suffix, size);
  if (index->path.failed) return fi_fail(error, "out of memory");

  fi_entry entry = {.path = index->path.data, .path_size = index->path.size, .bytes = take_amount(r)};
  if (fi_is_folder(&entry)) {
    entry.files = take_amount(r);
    entry.folders = take_amount(r);
  } else {
    uint64_t zigzag = take_varint(r);
    entry.modified = zigzag & 1 ? -(int64_t)(zigzag >> 1) - 1 : (int64_t)(zigzag >> 1);
  }
  if (r->bad) return fail_at_block(index, error);
  index->entry = entry;
  index->has_entry = 1;
  index->entries_left--;
  return 0;
}

static int enter_block(fi_index *index, size_t block, fi_error *error) {
  const row *r = &index->rows[block];
  index->block = block;
  if (fi_crc32(index->data + r->offset, r->size) != r->checksum) return fail_at_block(index, error);
  index->rest = (reader){index->data + r->offset, r->size, 0};
  index->entries_left = r->count;
  index->path.size = 0;
  return read_entry(index, error);
}

static int compare_entry(const fi_index *index, const uint8_t *path, size_t size) {
  return fi_compare(index->entry.path, index->entry.path_size, path, size);
}

/* Moves to the first entry that isn't before `path`, and returns 1. If the block where that path
   belongs has no such entry, it returns 0. */
static int seek(fi_index *index, const uint8_t *path, size_t size, fi_error *error) {
  size_t low = 0, high = index->row_count;
  while (high - low > 1) {
    size_t middle = low + (high - low) / 2;
    const row *r = &index->rows[middle];
    if (fi_compare(r->first, r->first_size, path, size) <= 0) low = middle;
    else high = middle;
  }

  int can_go_on = index->has_entry && index->block == low &&
                  fi_compare(index->sought.data, index->sought.size, path, size) <= 0;
  index->sought.size = 0;
  fi_append(&index->sought, path, size);
  if (index->sought.failed) return fi_fail(error, "out of memory");

  if (!can_go_on && enter_block(index, low, error) < 0) return -1;
  while (compare_entry(index, path, size) < 0) {
    if (index->entries_left == 0) return 0;
    if (read_entry(index, error) < 0) return -1;
  }
  return 1;
}

int fi_lookup(fi_index *index, const uint8_t *path, size_t size, fi_entry *found, fi_error *error) {
  int status = seek(index, path, size, error);
  if (status <= 0) return status;
  if (compare_entry(index, path, size) != 0) return 0;
  *found = index->entry;
  return 1;
}
