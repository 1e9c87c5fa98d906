#include "folder_index.h"

#include <stdarg.h>
#include <stdio.h>
#include <stdlib.h>
#include <string.h>

int fi_is_folder(const fi_entry *entry) {
  return entry->path_size > 0 && entry->path[entry->path_size - 1] == '/';
}

int fi_fail(fi_error *error, const char *format, ...) {
  va_list arguments;
  va_start(arguments, format);
  vsnprintf(error->message, sizeof error->message, format, arguments);
  va_end(arguments);
  return -1;
}

void fi_append(fi_buffer *buffer, const void *data, size_t size) {
  if (buffer->failed || size == 0) return;
  if (size > buffer->capacity - buffer->size) {
    size_t capacity = 2 * (buffer->size + size);
    uint8_t *grown = realloc(buffer->data, capacity);
    if (!grown) {
      buffer->failed = 1;
      return;
    }
    buffer->data = grown;
    buffer->capacity = capacity;
  }
  memcpy(buffer->data + buffer->size, data, size);
  buffer->size += size;
}

static uint32_t crc_table[256];

/* This runs before any thread can need the table. */
__attribute__((constructor)) static void fill_crc_table(void) {
  for (uint32_t byte = 0; byte < 256; byte++) {
    uint32_t crc = byte;
    for (int bit = 0; bit < 8; bit++) crc = (crc >> 1) ^ (crc & 1 ? 0xedb88320u : 0);
    crc_table[byte] = crc;
  }
}

uint32_t fi_crc32(const uint8_t *data, size_t size) {
  uint32_t crc = 0xffffffffu;
  for (size_t i = 0; i < size; i++) crc = (crc >> 8) ^ crc_table[(crc ^ data[i]) & 0xff];
  return ~crc;
}

int fi_compare(const uint8_t *a, size_t a_size, const uint8_t *b, size_t b_size) {
  size_t shorter = a_size < b_size ? a_size : b_size;
  int order = shorter ? memcmp(a, b, shorter) : 0;
  return order ? order : (a_size > b_size) - (a_size < b_size);
}
