// Short ways for tests to write authorizations and routes, and the fakes that they share.
import ./roa { Roa, Route }
import ./settling { Contents, Reading, Settling }
import ./state { Wait, Waits }
import ./watch { RouteSource, Watch }

pub fn roas(texts: [Str]) -> List<Roa> {
  texts.map(text => Roa.parse(text) catch _ { panic("bad sample: {text}") })
}

pub fn routes(texts: [Str]) -> List<Route> {
  texts.map(text => Route.parse(text) catch _ { panic("bad sample: {text}") })
}

pub data NoWaitFile {}

pub NoWaitFile is Waits {
  fn save(self, _wait: Wait) -> Waits.save { :over }
  fn left(self) -> Waits.left { :known(none) }
}

// Gives each of `script` in turn, and then the last again. `times` has when it was read.
pub shared data ScriptedRoutes { script: List<Contents>, times: List<MonotonicTime> = [] }

pub ScriptedRoutes is RouteSource {
  fn read(edit self) -> RouteSource.read {
    @times.push(Clock.monotonic())
    :found(@script[min(@times.size, @script.size) - 1])
  }
}

// Gives each reading 30s, and gives up after 5m. The first reading listed every retiring route.
pub fn watch_for(
  retiring: [Route],
  settle: Duration,
  allowed: [Route] = [],
  poll: Duration = 10s,
) -> Watch {
  first = Reading { contents: :listed(copy retiring), at: Clock.monotonic(), took: 0s }
  Watch {
    settling: Settling(retiring, settle, poll, first),
    allowed,
    poll,
    timeout: 30s,
    give_up: 5m,
  }
}
