// The terms that the command's claims use.
part of main

// The target and the routes have been read, and each has an entry or was allowed to have none.
spec fn has_usable_files(inputs: Inputs) -> Bool {
  (any read_list<Roa>(file, _) returned target {
    file == inputs.target and (target.size > 0 or inputs.allow_empty_target)
  }) and has_read_routes_files(inputs)
}

// All the routes files have been read, and each has an entry or was allowed to have none.
spec fn has_read_routes_files(inputs: Inputs) -> Bool {
  has_read_just(inputs.routes) and (inputs.allow_empty_routes or not has_read_empty_file())
}

// Routes were read from each of these, and from no other. Files with the same name are the same.
spec fn has_read_just(files: [cli.File]) -> Bool {
  (every named in files {
    any read_list<Route>(file, _) returned _ { file.text() == named.text() }
  }) and every read_list<Route>(file, _) returned _ { files.has(file) }
}

spec fn has_read_empty_file() -> Bool {
  any read_list<Route>(_, _) returned entries { entries.is_empty() }
}

spec fn has_read_emptied_file(had_entries: Set<Text>) -> Bool {
  any read_list<Route>(file, _) returned entries {
    entries.is_empty() and had_entries.has(file.text())
  }
}

// `had_entries` has the `earlier` names, and that of each routes file that was read and not empty.
spec fn remembers_entries(had_entries: Set<Text>, earlier: Set<Text>) -> Bool {
  (every name in earlier { had_entries.has(name) })
    and (every read_list<Route>(file, _) returned entries {
      entries.is_empty() or had_entries.has(file.text())
    })
    and every read_list<Route>(file, _) failed fault {
      fault is not :malformed(_) or had_entries.has(file.text())
    }
}

// The entries of all the routes files that have been read, one file after another.
spec fn announced() -> [Route] { read_list<Route>.calls.flat_map(call => call.result else []) }

spec fn has_every_entry(routes: [Route]) -> Bool {
  every read_list<Route>(_, _) returned entries {
    every route in entries { routes.has(route) }
  }
}

// `routes` has just the entries of the routes files, and all of those could be used.
spec fn is_from_files(routes: [Route], inputs: Inputs) -> Bool {
  has_read_routes_files(inputs)
    and has_every_entry(routes)
    and every route: Route { routes.has(route) == announced().has(route) }
}

// `protected` has just the announced routes that neither --allow-drop nor --retire names.
spec fn is_all_but_named(protected: [Route], listed: [Route], inputs: Inputs) -> Bool {
  every route: Route {
    protected.has(route)
      == (listed.has(route)
        and not is_named(route, inputs.allow_drop)
        and not is_named(route, inputs.retire))
  }
}

spec fn is_just_the_named(routes: [Route], texts: [Text]) -> Bool {
  every route: Route { routes.has(route) == is_named(route, texts) }
}

spec fn is_named(route: Route, texts: [Text]) -> Bool {
  any text in texts { Route.parse(text) returns named and named == route }
}
