/* The full rebuild: sorts all the entries, adds up every total and writes every block. */
#include "folder_index.h"

#include <stdlib.h>
#include <string.h>

static void put_varint(fi_buffer *out, uint64_t n) {
  uint8_t bytes[10];
  size_t size = 0;
  for (; n >= 0x80; n >>= 7) bytes[size++] = (uint8_t)(n | 0x80);
  bytes[size++] = (uint8_t)n;
  fi_append(out, bytes, size);
}

static void store(uint8_t *to, uint64_t n, int size) {
  for (int i = 0; i < size; i++) to[i] = (uint8_t)(n >> 8 * i);
}

static int by_path(const void *left, const void *right) {
  const fi_entry *a = left, *b = right;
  return fi_compare(a->path, a->path_size, b->path, b->path_size);
}

static int is_beneath(const fi_entry *entry, const fi_entry *folder) {
  return entry->path_size > folder->path_size &&
         memcmp(entry->path, folder->path, folder->path_size) == 0;
}

static int add_up(fi_entry *entries, size_t count, fi_error *error) {
  for (size_t i = 0; i < count; i++) {
    fi_entry *folder = &entries[i];
    if (!fi_is_folder(folder)) continue;
    folder->bytes = folder->files = folder->folders = 0;
    for (size_t j = i + 1; j < count && is_beneath(&entries[j], folder); j++) {
      if (fi_is_folder(&entries[j])) {
        folder->folders++;
      } else {
        if (entries[j].bytes > INT64_MAX - folder->bytes)
          return fi_fail(error, "the files add up to more bytes than an index can hold");
        folder->bytes += entries[j].bytes;
        folder->files++;
      }
    }
  }
  return 0;
}

static void put_entry(fi_buffer *out, const fi_entry *entry, const fi_entry *previous) {
  size_t shared = 0;
  while (previous && shared < previous->path_size && shared < entry->path_size &&
         previous->path[shared] == entry->path[shared])
    shared++;
  put_varint(out, shared);
  put_varint(out, entry->path_size - shared);
  fi_append(out, entry->path + shared, entry->path_size - shared);
  put_varint(out, (uint64_t)entry->bytes);
  if (fi_is_folder(entry)) {
    put_varint(out, (uint64_t)entry->files);
    put_varint(out, (uint64_t)entry->folders);
  } else {
    uint64_t doubled = (uint64_t)entry->modified << 1;
    put_varint(out, entry->modified < 0 ? ~doubled : doubled);
  }
}

static void put_block(fi_buffer *out, fi_buffer *table, const fi_entry *entries, size_t count) {
  size_t offset = out->size;
  for (size_t i = 0; i < count; i++) put_entry(out, &entries[i], i ? &entries[i - 1] : NULL);
  if (out->failed) return;

  uint8_t checksum[4];
  store(checksum, fi_crc32(out->data + offset, out->size - offset), 4);
  put_varint(table, offset);
  put_varint(table, out->size - offset);
  put_varint(table, count);
  fi_append(table, checksum, 4);
  put_varint(table, entries[0].path_size);
  fi_append(table, entries[0].path, entries[0].path_size);
}

int fi_build_from(fi_entry *entries, size_t count, uint32_t stride, fi_buffer *out, fi_error *error) {
  if (stride < 1 || stride > FI_MAX_STRIDE) return fi_fail(error, "the stride is out of range");
  if (count > 0) qsort(entries, count, sizeof *entries, by_path);
  if (count == 0 || entries[0].path_size != 1 || entries[0].path[0] != '/')
    return fi_fail(error, "there's no entry for the top folder");
  if (add_up(entries, count, error) < 0) return -1;

  uint8_t header[FI_HEADER_SIZE] = {0};
  fi_append(out, header, sizeof header);

  fi_buffer table = {0};
  size_t blocks = 0;
  for (size_t start = 0, end; start < count; start = end, blocks++) {
    end = start + 1;
    while (end < count && end - start < 4 * (size_t)stride &&
           fi_crc32(entries[end].path, entries[end].path_size) % stride != 0)
      end++;
    put_block(out, &table, entries + start, end - start);
  }

  memcpy(header, FI_MAGIC, 8);
  store(header + 8, stride, 4);
  store(header + 12, blocks, 8);
  store(header + 20, out->size, 8);
  store(header + 28, fi_crc32(table.data, table.size), 4);
  store(header + 32, fi_crc32(header, 32), 4);
  fi_append(out, table.data, table.size);
  free(table.data);
  if (out->failed || table.failed) return fi_fail(error, "out of memory");
  memcpy(out->data, header, sizeof header);
  return 0;
}
