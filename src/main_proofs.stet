// The terms that the command's claims use.
part of main

// The target and the routes have been read, and each has an entry or was allowed to have none.
spec fn has_usable_files(inputs: Inputs) -> Bool {
  (any read_list<Roa>(file, _) returned target {
    file == inputs.target and (target.size > 0 or inputs.allow_empty_target)
  }) and routes_files.has_read_all(inputs.routes, inputs.allow_empty_routes)
}

// `protected` has just the announced routes that neither --allow-drop nor --retire names.
spec fn is_all_but_named(protected: [Route], listed: [Route], inputs: Inputs) -> Bool {
  every route: Route {
    protected.has(route)
      == (listed.has(route)
        and not is_named(route, inputs.allow_drop)
        and not is_named(route, inputs.retire))
  }
}

spec fn is_just_the_named(routes: [Route], texts: [Text]) -> Bool {
  every route: Route { routes.has(route) == is_named(route, texts) }
}

spec fn is_named(route: Route, texts: [Text]) -> Bool {
  any text in texts { Route.parse(text) returns named and named == route }
}
