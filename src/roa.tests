fn state_of(route: Str, roas: [Str]) -> State {
  validate(roas.map(text => Roa.parse(text)), Route.parse(route))
}

test state_of {
  "10.1.0.0/16 AS1", []                                       => :unknown
  "10.1.0.0/16 AS1", ["10.1.0.0/16 AS1"]                      => :valid
  "10.1.0.0/16 AS1", ["10.0.0.0/8-16 AS1"]                    => :valid
  "10.1.0.0/16 AS1", ["10.0.0.0/8-15 AS1"]                    => :invalid
  "10.1.0.0/16 AS1", ["10.1.0.0/16 AS2"]                      => :invalid
  "10.1.0.0/16 AS1", ["10.1.0.0/16 AS0"]                      => :invalid
  "10.1.0.0/16 AS1", ["10.1.0.0/16 AS2", "10.0.0.0/8-24 AS1"] => :valid
  "10.1.0.0/16 AS1", ["10.1.0.0/17-24 AS1", "10.2.0.0/16 AS1", "::/0-128 AS1"] => :unknown
  "2001:db8:1::/48 AS1", ["2001:db8::/32-48 AS1"]             => :valid
  "2001:db8:1::/48 AS1", ["2001:db8::/32 AS1"]                => :invalid
}

test "one authorization has to have both the origin and the length" {
  expect state_of("10.1.0.0/16 AS1", ["10.0.0.0/8 AS1", "10.0.0.0/8-16 AS2"]) == :invalid
}

test "authorizations and routes print as they're read" {
  expect "{Roa.parse("192.0.2.0/24-32 AS4294967295")}" == "192.0.2.0/24-32 AS4294967295"
  expect "{Roa.parse(" 2001:db8::/32\tAS0 ")}" == "2001:db8::/32-32 AS0"
  expect "{Route.parse("192.0.2.0/24 AS1")}" == "192.0.2.0/24 AS1"
}

test "each mistake is named" {
  expect Roa.parse(each("", "10.0.0.0/8", "10.0.0.0/8 16 AS1")) fails :bad_shape
  expect Roa.parse("10.0.0.1/8 AS1") fails :bad_prefix
  expect Roa.parse(
    "10.0.0.0/8-{each("", "7", "33", "x", "99999999999999999999")} AS1"
  ) fails :bad_max_length
  expect Roa.parse("::/0-129 AS1") fails :bad_max_length
  expect Roa.parse("10.0.0.0/8 {each("1", "AS", "AS-1", "AS4294967296")}") fails :bad_origin
  expect Route.parse("10.0.0.0/8-16 AS1") fails :bad_prefix
  expect Route.parse("10.0.0.0/8 AS0") fails :reserved_origin
}
