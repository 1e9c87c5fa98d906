/* Lists a whole folder for the full rebuild. */
#define _DEFAULT_SOURCE
#include "folder_index.h"

#include <dirent.h>
#include <errno.h>
#include <fcntl.h>
#include <stdlib.h>
#include <string.h>
#include <sys/stat.h>
#include <unistd.h>

typedef struct {
  fi_buffer current; /* the path that's being visited */
  fi_buffer paths;   /* the entries' paths, end to end */
  fi_buffer entries; /* fi_entry values, with no `path` yet, since `paths` may still move */
  fi_error *error;
} walk;

static int fail_here(walk *w) {
  return fi_fail(w->error, "%s: .%.*s", strerror(errno), (int)w->current.size, w->current.data);
}

static void add_entry(walk *w, fi_entry entry) {
  entry.path_size = w->current.size;
  fi_append(&w->paths, w->current.data, w->current.size);
  fi_append(&w->entries, &entry, sizeof entry);
}

static int visit_folder(walk *w, int fd);

/* Something that disappears while the folder is being read is left out. */
static int visit(walk *w, int parent, const char *name) {
  struct stat status;
  if (fstatat(parent, name, &status, AT_SYMLINK_NOFOLLOW) < 0) return errno == ENOENT ? 0 : fail_here(w);
  if (S_ISREG(status.st_mode)) add_entry(w, (fi_entry){.bytes = status.st_size, .modified = status.st_mtime});
  if (!S_ISDIR(status.st_mode)) return 0;

  int fd = openat(parent, name, O_RDONLY | O_DIRECTORY | O_NOFOLLOW | O_CLOEXEC);
  if (fd < 0) return errno == ENOENT ? 0 : fail_here(w);
  return visit_folder(w, fd);
}

/* Closes fd. */
static int visit_folder(walk *w, int fd) {
  fi_append(&w->current, "/", 1);
  add_entry(w, (fi_entry){0});
  DIR *folder = fdopendir(fd);
  if (!folder) {
    fail_here(w);
    close(fd);
    return -1;
  }

  int status = 0;
  for (size_t size = w->current.size; status == 0; w->current.size = size) {
    errno = 0;
    struct dirent *child = readdir(folder);
    if (!child) {
      if (errno) status = fail_here(w);
      break;
    }
    if (strcmp(child->d_name, ".") == 0 || strcmp(child->d_name, "..") == 0) continue;
    fi_append(&w->current, child->d_name, strlen(child->d_name));
    status = visit(w, fd, child->d_name);
  }
  closedir(folder);
  return status;
}

int fi_build(const char *folder, uint32_t stride, fi_buffer *out, fi_error *error) {
  int fd = open(folder, O_RDONLY | O_DIRECTORY | O_CLOEXEC);
  if (fd < 0) return fi_fail(error, "%s: %s", strerror(errno), folder);

  walk w = {.error = error};
  int status = visit_folder(&w, fd);
  if (status == 0 && (w.current.failed || w.paths.failed || w.entries.failed))
    status = fi_fail(error, "out of memory");
  if (status == 0) {
    fi_entry *entries = (fi_entry *)w.entries.data;
    size_t count = w.entries.size / sizeof *entries;
    for (size_t i = 0, at = 0; i < count; at += entries[i++].path_size) entries[i].path = w.paths.data + at;
    status = fi_build_from(entries, count, stride, out, error);
  }
  free(w.current.data);
  free(w.paths.data);
  free(w.entries.data);
  return status;
}
