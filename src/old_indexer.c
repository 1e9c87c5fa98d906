// The C side of old_indexer.stet. The indexer itself is in legacy/. This converts values for it,
// and opens a folder to find out whether the sandbox allows that.
// files: legacy
// cc: -Ilegacy legacy/common.c legacy/build.c legacy/walk.c legacy/lookup.c
#include "stet.h"
#include <dirent.h>
#include <errno.h>
#include <stdlib.h>
#include <string.h>
#include "folder_index.h"

// A message may name a file, or be cut short, so it needn't be UTF-8 as Stet's has to be.
static StetOutcome fail_with_message(fi_error *error) {
  for (char *c = error->message; *c; c++) {
    if ((unsigned char)*c >= 0x80) *c = '?';
  }
  return stet_fail("%s", error->message);
}

static StetOutcome finish_build(int status, fi_buffer built, fi_error *error, StetOutcome ok(Bytes result)) {
  StetOutcome outcome = status < 0 ? fail_with_message(error) : ok(stet_bytes(built.data, built.size));
  free(built.data);
  return outcome;
}

static char *c_string(Bytes name) {
  char *path = stet_allocate(name.size + 1);
  memcpy(path, name.data, name.size);
  path[name.size] = 0;
  return path;
}

static StetOutcome old_indexer_build(Text access, Bytes folder, int64_t stride, StetOutcome ok(Bytes result)) {
  (void)access;
  fi_buffer built = {0};
  fi_error error;
  int status = fi_build(c_string(folder), (uint32_t)stride, &built, &error);
  return finish_build(status, built, &error, ok);
}

static bool old_indexer_is_denied(Text access, Bytes folder) {
  (void)access;
  DIR *opened = opendir(c_string(folder));
  if (!opened) return errno == EACCES;
  closedir(opened);
  return false;
}

static StetOutcome old_indexer_build_from(EntryList entries, int64_t stride, StetOutcome ok(Bytes result)) {
  fi_entry *converted = stet_allocate((entries.size + 1) * sizeof *converted);
  for (size_t i = 0; i < entries.size; i++) {
    Entry entry = entries.data[i];
    converted[i].path = entry.path.data;
    converted[i].path_size = entry.path.size;
    if (entry.details.kind == Details_file) {
      converted[i].bytes = entry.details.file.size;
      converted[i].modified = entry.details.file.modified;
    }
  }

  fi_buffer built = {0};
  fi_error error;
  int status = fi_build_from(converted, entries.size, (uint32_t)stride, &built, &error);
  return finish_build(status, built, &error, ok);
}

static Details details_of(fi_entry entry) {
  if (fi_is_folder(&entry)) return (Details){Details_folder, .folder = {entry.bytes, entry.files, entry.folders}};
  return (Details){Details_file, .file = {entry.bytes, entry.modified}};
}

static StetOutcome old_indexer_look_up(Bytes index, BytesList paths, StetOutcome ok(DetailsOrNoneList result)) {
  fi_index *opened;
  fi_error error;
  if (fi_open(index.data, index.size, &opened, &error) < 0) return fail_with_message(&error);

  DetailsOrNoneList answers = {0};
  int status = 0;
  for (size_t i = 0; i < paths.size && status >= 0; i++) {
    fi_entry found = {0};
    status = fi_lookup(opened, paths.data[i].data, paths.data[i].size, &found, &error);
    stet_push(&answers, (DetailsOrNone){status == 1, details_of(found)});
  }

  fi_close(opened);
  return status < 0 ? fail_with_message(&error) : ok(answers);
}
