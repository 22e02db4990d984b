// The terms that the command's claims use.
part of main

// `entries` has what `parse` makes of each line that's more than a comment, in order.
spec fn is_parsed<T: Exact>(
  entries: [T],
  lines: [Str],
  parse: fn(Str) -> T fails roa.Mistake,
) -> Bool {
  wanted = lines.filter(line => not line.cut('#').0.is_blank())
  entries.size == wanted.size
    and every i, line in wanted { parse(line.cut('#').0) returns entry and entry == entries[i] }
}

// The target and the routes have been read, and each has an entry or was allowed to have none.
spec fn has_usable_files(inputs: Inputs) -> Bool {
  (any read_list<Roa>(file, _) returned target {
    file == inputs.target and (target.size > 0 or inputs.allow_empty_target)
  })
    and any read_list<Route>(file, _) returned routes {
      file == inputs.routes and (routes.size > 0 or inputs.allow_empty_routes)
    }
}

// `routes` has just the entries of the routes file, which has one or was allowed to have none.
spec fn is_from_file(routes: [Route], inputs: Inputs) -> Bool {
  any read_list<Route>(file, _) returned entries {
    file == inputs.routes
      and (entries.size > 0 or inputs.allow_empty_routes)
      and every route: Route { routes.has(route) == entries.has(route) }
  }
}

// `protected` has just the announced routes that neither --allow-drop nor --retire names.
spec fn is_all_but_named(protected: [Route], announced: [Route], inputs: Inputs) -> Bool {
  every route: Route {
    protected.has(route)
      == (announced.has(route)
        and not is_named(route, inputs.allow_drop)
        and not is_named(route, inputs.retire))
  }
}

spec fn is_just_the_named(routes: [Route], texts: [Text]) -> Bool {
  every route: Route { routes.has(route) == is_named(route, texts) }
}

spec fn is_named(route: Route, texts: [Text]) -> Bool {
  any text in texts { Route.parse(text) returns named and named == route }
}
