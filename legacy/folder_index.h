/* The older folder indexer. FORMAT.md describes its files. It doesn't depend on the Stet code. */
#ifndef FOLDER_INDEX_H
#define FOLDER_INDEX_H

#include <stddef.h>
#include <stdint.h>

#define FI_MAGIC "FOLDIDX1"
#define FI_HEADER_SIZE 36
#define FI_MAX_STRIDE 65535

/* A function that returns an int gives -1 if it fails, and says why here. */
typedef struct {
  char message[512];
} fi_error;

/* Bytes from malloc. Once an append has run out of memory, `failed` stays set. */
typedef struct {
  uint8_t *data;
  size_t size, capacity;
  int failed;
} fi_buffer;

/* It's a folder if its path ends with a slash. */
typedef struct {
  const uint8_t *path;
  size_t path_size;
  int64_t bytes;          /* a file's size, or the size of all the files beneath a folder */
  int64_t modified;       /* files only */
  int64_t files, folders; /* folders only */
} fi_entry;

/* Sorts the entries, fills in their totals, and writes their index to `out`, which starts empty.
   The caller frees out->data, even after a failure. */
int fi_build_from(fi_entry *entries, size_t count, uint32_t stride, fi_buffer *out, fi_error *error);

/* The same for all the regular files and folders beneath `folder`. It follows no link there. */
int fi_build(const char *folder, uint32_t stride, fi_buffer *out, fi_error *error);

/* An index that's open for lookups, on one thread at a time. Its bytes have to outlive it. */
typedef struct fi_index fi_index;

int fi_open(const uint8_t *data, size_t size, fi_index **opened, fi_error *error);
void fi_close(fi_index *index);

/* Returns 1 if the index has exactly this path, or else 0. found->path lasts until the next call. */
int fi_lookup(fi_index *index, const uint8_t *path, size_t size, fi_entry *found, fi_error *error);

int fi_is_folder(const fi_entry *entry);

/* Helpers that the library's files share. */
int fi_fail(fi_error *error, const char *format, ...) __attribute__((format(printf, 2, 3)));
void fi_append(fi_buffer *buffer, const void *data, size_t size);
uint32_t fi_crc32(const uint8_t *data, size_t size);
int fi_compare(const uint8_t *a, size_t a_size, const uint8_t *b, size_t b_size);

#endif
