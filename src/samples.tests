// Short ways for tests to write authorizations and routes.
import ./roa { Roa, Route }

pub fn roas(texts: [Str]) -> List<Roa> {
  texts.map(text => Roa.parse(text) catch _ { panic("bad sample: {text}") })
}

pub fn routes(texts: [Str]) -> List<Route> {
  texts.map(text => Route.parse(text) catch _ { panic("bad sample: {text}") })
}
