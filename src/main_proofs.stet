// The terms that the command's claims use.
part of main

// `entries` has what `parse` makes of each line that's more than a comment, in order.
spec fn is_parsed<T: Exact>(
  entries: [T],
  lines: [Str],
  parse: fn(Str) -> T fails roa.Mistake,
) -> Bool {
  wanted = lines.filter(line => not line.cut('#').0.is_blank())
  entries.size == wanted.size
    and every i, line in wanted { parse(line.cut('#').0) returns entry and entry == entries[i] }
}

// The target and the routes have been read, and each has an entry or was allowed to have none.
spec fn has_usable_files(inputs: Inputs) -> Bool {
  (any read_list<Roa>(file, _) returned target {
    file == inputs.target and (target.size > 0 or inputs.allow_empty_target)
  }) and has_read_routes_files(inputs)
}

// Just the routes files have been read for routes, and each has one or was allowed to have none.
spec fn has_read_routes_files(inputs: Inputs) -> Bool {
  (every named in inputs.routes {
    any read_list<Route>(file, _) returned _ { file == named }
  })
    and every read_list<Route>(file, _) returned entries {
      inputs.routes.has(file) and (entries.size > 0 or inputs.allow_empty_routes)
    }
}

// The entries of all the routes files that have been read, one file after another.
spec fn announced() -> [Route] {
  read_list<Route>.calls.filter_map(call => call.result).flatten()
}

// `routes` has just the entries of the routes files, and all of those could be used.
spec fn is_from_files(routes: [Route], inputs: Inputs) -> Bool {
  has_read_routes_files(inputs)
    and every route: Route { routes.has(route) == announced().has(route) }
}

// `protected` has just the announced routes that neither --allow-drop nor --retire names.
spec fn is_all_but_named(protected: [Route], listed: [Route], inputs: Inputs) -> Bool {
  every route: Route {
    protected.has(route)
      == (listed.has(route)
        and not is_named(route, inputs.allow_drop)
        and not is_named(route, inputs.retire))
  }
}

spec fn is_just_the_named(routes: [Route], texts: [Text]) -> Bool {
  every route: Route { routes.has(route) == is_named(route, texts) }
}

spec fn is_named(route: Route, texts: [Text]) -> Bool {
  any text in texts { Route.parse(text) returns named and named == route }
}
