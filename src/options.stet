// The command line. The comments on these types and their fields are the text of --help.
import cli
import ./exit { Failure }
import ./push
import ./roa { Route }

// Changes route origin authorizations in an order that drops no announced route.
pub data Options { command: Command }

pub type Command =
  | plan(Inputs)  // show the steps, and each route's state at every step
  // show the plan, and then write it to the registry at REGISTRY_URL
  | push(Inputs, Limit, Patience)

pub data Inputs {
  current: cli.File?,  // the authorizations that are published now, or else the registry is asked
  target: cli.File,  // the authorizations to end up with
  routes: Files,  // a file of routes that are announced
  allow_drop: List<Text>,  // a route that may become invalid, as in "192.0.2.0/24 AS64500"
  retire: List<Text>,  // a route that will be withdrawn during the change, and is waited for
  allow_empty_target: Bool,  // accept a target file with no entries, which removes everything
  allow_empty_routes: Bool,  // accept any routes file that has no entries from the start
  timeout: push.Period = 30s,  // how long the registry may take to answer, or routes to be reread
}

type Files = List<cli.File> where it.size > 0

pub data Limit {
  limit: push.WriteCount,    // how many writes the registry allows in a window
  window: push.Period = 1m,  // the length of that window
}

pub data Patience {
  poll: push.Period = 10s,    // with --retire, how often to read the routes while waiting
  settle: push.Period = 5m,   // how long a retiring route has to be missing from them
  give_up: push.Period = 2h,  // how long one step may wait on them
}

Options is cli.Cli { command as "COMMAND" }

Inputs is cli.Cli {
  allow_drop as "--allow-drop ROUTE", retire as "--retire ROUTE"
}

Limit is cli.Cli
Patience is cli.Cli

// Returns the routes that an option names, once each and in its order.
pub fn routes_named(option: Str, texts: [Text]) -> List<Route> {
  claim if succeeds {
    is_just_the_named(result, texts) and result.is_empty() == texts.is_empty()
  }

  var routes = List<Route>()
  for at, text in texts {
    invariant is_just_the_named(routes, texts[..at]) and routes.is_empty() == (at == 0)

    route = Route.parse(text) catch mistake {
      fail Failure { problem: :bad_input, message: "{option} {text}: {mistake.message}" }
    }

    routes.push_unique(route)
  }

  routes
}

pub spec fn is_just_the_named(routes: [Route], texts: [Text]) -> Bool {
  every route: Route { routes.has(route) == is_named(route, texts) }
}

pub spec fn is_named(route: Route, texts: [Text]) -> Bool {
  any text in texts { Route.parse(text) returns named and named == route }
}
