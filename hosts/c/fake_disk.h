// A stand-in for fsync that keeps track of what a power cut would spare. The files are real.
//
// It promises no more than POSIX does. Syncing a file saves the file but not its name, and syncing
// a folder saves its names but not their files. A synced file gets its execute bit set, and a
// synced folder gets a list of its names, in .synced. So both outlive the process.
#include <dirent.h>
#include <fcntl.h>
#include <stdbool.h>
#include <stdio.h>
#include <stdlib.h>
#include <string.h>
#include <sys/stat.h>
#include <unistd.h>

static void must(bool is_ok, const char *what) {
  if (is_ok) return;
  perror(what);
  abort();
}

typedef struct { char text[256]; } Path;

static Path join(const char *folder, const char *name) {
  Path path;
  int size = snprintf(path.text, sizeof path.text, "%s/%s", folder, name);
  must(size < (int)sizeof path.text, name);
  return path;
}

// A folder's names, in order, without those that begin with a dot.
typedef struct { int count; char at[16][32]; } Names;

static int compare_names(const void *a, const void *b) { return strcmp(a, b); }

static Names list_at(int parent, const char *path) {
  DIR *folder = fdopendir(openat(parent, path, O_RDONLY | O_DIRECTORY));
  must(folder != NULL, path);

  Names names = {0};
  for (struct dirent *entry; (entry = readdir(folder)) != NULL;) {
    if (entry->d_name[0] == '.') continue;
    must(names.count < 16 && strlen(entry->d_name) < sizeof *names.at, entry->d_name);
    strcpy(names.at[names.count++], entry->d_name);
  }

  closedir(folder);
  qsort(names.at, names.count, sizeof *names.at, compare_names);
  return names;
}

static Names list(const char *folder) { return list_at(AT_FDCWD, folder); }

static bool has_name(Names names, const char *name) {
  return bsearch(name, names.at, names.count, sizeof *names.at, compare_names) != NULL;
}

static Names synced_names(const char *folder) {
  Names names = {0};
  int file = open(join(folder, ".synced").text, O_RDONLY);
  if (file < 0) return names;
  must(read(file, &names, sizeof names) == sizeof names, folder);
  close(file);
  return names;
}

static int fake_sync(int file) {
  struct stat status;
  if (fstat(file, &status) != 0) return -1;
  if (!S_ISDIR(status.st_mode)) return fchmod(file, 0700);

  Names names = list_at(file, ".");
  int saved = openat(file, ".synced", O_WRONLY | O_CREAT, 0600);
  must(write(saved, &names, sizeof names) == sizeof names, ".synced");
  return close(saved);
}

static mode_t mode_of(const char *path) {
  struct stat status;
  return stat(path, &status) == 0 ? status.st_mode : 0;
}

static bool exists(const char *path) { return mode_of(path) != 0; }

// Whether every name on the way to this path has been synced. The first is the disk itself.
static bool is_name_synced(Path path) {
  for (char *slash; (slash = strrchr(path.text, '/')) != NULL;) {
    *slash = '\0';
    if (!has_name(synced_names(path.text), slash + 1)) return false;
  }

  return true;
}

static bool is_safe(Path path) { return (mode_of(path.text) & S_IXUSR) && is_name_synced(path); }

static bool is_gone_for_good(Path path) { return !exists(path.text) && !is_name_synced(path); }

static void remove_tree(const char *path) {
  if (S_ISDIR(mode_of(path))) {
    Names names = list(path);
    for (int i = 0; i < names.count; i++) remove_tree(join(path, names.at[i]).text);
    unlink(join(path, ".synced").text);
  }

  must(!exists(path) || remove(path) == 0, path);
}

// Undoes about this many in a hundred of the unsynced changes in and under a folder. What's left
// is then safe. In a log, each name fares by itself. Elsewhere they fare together, as the two
// halves of a rename do.
static void cut_power(const char *folder, int loss_percent) {
  bool is_log = strstr(folder, "/log") != NULL, is_lost = rand() % 100 < loss_percent;
  Names current = list(folder), synced = synced_names(folder);
  for (int i = 0; i < synced.count; i++) {
    if (is_log) is_lost = rand() % 100 < loss_percent;
    if (has_name(current, synced.at[i]) || !is_lost) continue;
    must(close(creat(join(folder, synced.at[i]).text, 0700)) == 0, synced.at[i]);
  }

  for (int i = 0; i < current.count; i++) {
    if (is_log) is_lost = rand() % 100 < loss_percent;
    Path path = join(folder, current.at[i]);
    bool is_synced = has_name(synced, current.at[i]) && (mode_of(path.text) & S_IXUSR);
    if (!is_synced && is_lost) {
      remove_tree(path.text);
    } else if (S_ISDIR(mode_of(path.text))) {
      cut_power(path.text, loss_percent);
    } else {
      must(chmod(path.text, 0700) == 0, path.text);
    }
  }

  int file = open(folder, O_RDONLY | O_DIRECTORY);
  must(fake_sync(file) == 0 && close(file) == 0, folder);
}
