// Short ways for tests to write authorizations and routes, and a fake that they share.
import ./roa { Roa, Route }
import ./state { Wait, Waits }

pub fn roas(texts: [Str]) -> List<Roa> {
  texts.map(text => Roa.parse(text) catch _ { panic("bad sample: {text}") })
}

pub fn routes(texts: [Str]) -> List<Route> {
  texts.map(text => Route.parse(text) catch _ { panic("bad sample: {text}") })
}

pub data NoWaitFile {}

pub NoWaitFile is Waits {
  fn save(self, _wait: Wait) -> Waits.save { :over }
  fn left(self) -> Waits.left { :known(none) }
}
