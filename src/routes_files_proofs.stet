// The terms that claims about reading the routes files use.
part of routes_files

// The entries of all the routes files that have been read, one file after another.
pub spec fn announced() -> [Route] { read_list<Route>.calls.flat_map(call => call.result else []) }

// `routes` has just the entries of the files, and all of those could be used.
pub spec fn is_from_files(routes: [Route], files: [cli.File], allow_empty: Bool) -> Bool {
  has_read_all(files, allow_empty)
    and has_every_entry(routes)
    and every route: Route { routes.has(route) == announced().has(route) }
}

spec fn has_every_entry(routes: [Route]) -> Bool {
  every read_list<Route>(_, _) returned entries {
    every route in entries { routes.has(route) }
  }
}

// All the files have been read, and each has an entry or was allowed to have none.
pub spec fn has_read_all(files: [cli.File], allow_empty: Bool) -> Bool {
  has_read_just(files) and (allow_empty or not has_read_empty_file())
}

// Routes were read from each of these, and from no other. Files with the same name are the same.
spec fn has_read_just(files: [cli.File]) -> Bool {
  (every named in files {
    any read_list<Route>(file, _) returned _ { file.text() == named.text() }
  }) and every read_list<Route>(file, _) returned _ { files.has(file) }
}

spec fn has_read_empty_file() -> Bool {
  any read_list<Route>(_, _) returned entries { entries.is_empty() }
}

spec fn has_read_emptied_file(had_entries: Set<Text>) -> Bool {
  any read_list<Route>(file, _) returned entries {
    entries.is_empty() and had_entries.has(file.text())
  }
}

// It has the options of `earlier`, has forgotten no file, and remembers those read since.
spec fn RoutesFiles.follows(self, earlier: RoutesFiles) -> Bool {
  @files == earlier.files
    and @allow_empty == earlier.allow_empty
    and (every name in earlier.had_entries { @had_entries.has(name) })
    and @remembers_entries()
}

// It remembers each routes file that was read and wasn't empty.
pub spec fn RoutesFiles.remembers_entries(self) -> Bool {
  (every read_list<Route>(file, _) returned entries {
    entries.is_empty() or @had_entries.has(file.text())
  })
    and every read_list<Route>(file, _) failed fault {
      fault is not :malformed(_) or @had_entries.has(file.text())
    }
}
