// Route origin authorizations, announced routes, and origin validation as in RFC 6811.
import ./prefix { Length, Prefix }

// Lets `origin` announce `prefix`, or any part of it that's no longer than `max_length`.
pub data Roa { prefix: Prefix, max_length: Length, origin: u32 }
  where prefix.length <= max_length <= prefix.family.width

// AS 0 can't announce a route (RFC 7607), so an authorization for it covers but never matches.
pub data Route { prefix: Prefix, origin: u32 } where origin != 0

// Routers drop an invalid route, and accept the others.
pub type State = valid | invalid | unknown

pub fn Roa.covers(self, route: Route) -> Bool { @prefix.contains(route.prefix) }

pub fn Roa.matches(self, route: Route) -> Bool {
  @origin == route.origin and route.prefix.length <= @max_length and @covers(route)
}

pub fn validate(roas: [Roa], route: Route) -> State {
  claim result == state_under(roas, route)

  if roas.any(roa => roa.matches(route)) { return :valid }
  if roas.any(roa => roa.covers(route)) { :invalid } else { :unknown }
}

// A route's state, in the words of SPEC.md.
pub spec fn state_under(roas: [Roa], route: Route) -> State {
  is_covered = any roa in roas { roa.prefix.contains(route.prefix) }
  is_matched = any roa in roas {
    roa.prefix.contains(route.prefix)
      and roa.origin == route.origin
      and roa.max_length >= route.prefix.length
  }

  if is_matched { :valid } else if is_covered { :invalid } else { :unknown }
}

// ## As text

pub table Mistake | message: Str {
  bad_shape       | "expected a prefix and an origin, as in 192.0.2.0/24 AS64500"
  bad_prefix      | "expected a prefix such as 192.0.2.0/24, with no bits set after its length"
  bad_max_length  | "the maximum length must be from the prefix's length to 32, or to 128 for IPv6"
  bad_origin      | "expected an origin from AS0 to AS4294967295"
  reserved_origin | "AS0 can't announce a route"
}

// Returns none if `max_length` doesn't suit the prefix.
pub fn Roa.checked(prefix: Prefix, max_length: Int, origin: u32) -> Roa? {
  if not (prefix.length <= max_length <= prefix.family.width) { return none }
  Roa { prefix, max_length, origin }
}

// Reads "192.0.2.0/24-26 AS64500". Without the "-26", the maximum is the prefix's own length.
pub fn Roa.parse(text: Str) -> Roa {
  (range, origin) = split_origin(text)
  (network, digits) = range.cut('-')
  authorized = prefix.parse(network) else fail Mistake.bad_prefix
  max_length: Int = match digits {
    none => authorized.length
    some(given) => given.parse_digits(10) else fail Mistake.bad_max_length
  }

  Roa.checked(authorized, max_length, origin) else fail Mistake.bad_max_length
}

// Reads "192.0.2.0/24 AS64500".
pub fn Route.parse(text: Str) -> Route {
  (network, origin) = split_origin(text)
  if origin == 0 { fail Mistake.reserved_origin }
  Route { prefix: prefix.parse(network) else fail Mistake.bad_prefix, origin }
}

fn split_origin(text: Str) -> (Str, u32) {
  [first, second] = text.words().list() else fail Mistake.bad_shape
  digits = second.strip_prefix("AS") else fail Mistake.bad_origin
  number = digits.parse_digits(10) else fail Mistake.bad_origin
  (first, u32.of(number) else fail Mistake.bad_origin)
}

pub Roa is Shown {
  fn text(self) -> Text { "{@prefix}-{@max_length} AS{@origin}" }
}

pub Route is Shown {
  fn text(self) -> Text { "{@prefix} AS{@origin}" }
}
