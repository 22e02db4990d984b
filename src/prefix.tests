fn named(text: Str) -> Prefix { parse(text) else panic("not a prefix: {text}") }

fn is_around(outer: Str, inner: Str) -> Bool { named(outer).contains(named(inner)) }

test is_around {
  "10.0.0.0/8", "10.0.0.0/8"                => true
  "10.0.0.0/8", "10.255.255.255/32"         => true
  "10.0.0.0/8", "11.0.0.0/8"                => false
  "10.0.0.0/24", "10.0.0.0/16"              => false
  "0.0.0.0/0", "203.0.113.0/24"             => true
  "::/0", "2001:db8::1/128"                 => true
  "2001:db8::/64", "2001:db8:0:0:8000::/65" => true
  "2001:db8::/65", "2001:db8:0:0:8000::/65" => false
  "2001:db8::/127", "2001:db8::1/128"       => true
  "2001:db8::/128", "2001:db8::1/128"       => false
}

test "the two families never contain each other" {
  expect not is_around("::/0", "10.0.0.0/8") and not is_around("0.0.0.0/0", "::/0")
  expect not is_around("32.1.13.184/32", "2001:db8::/32")  // These have the same bits.
  expect not is_around("::ffff:10.0.0.0/104", "10.0.0.0/8")
}

test "a malformed prefix is rejected" {
  expect parse(each("", "10.0.0.0", "10.0.0.1/8", "10.0.0.0/33", "::/129", "::1/64", "10/8"))
    is none
}

test "a prefix has one spelling" { expect "{named("2001:0DB8:0::/32")}" == "2001:db8::/32" }

test "a prefix prints as it was read, and contains what the library's network does" (
  address: addr.Addr,
  other: addr.Addr?,
  outer_length: Length,
  inner_length: Length,
) {
  outer = addr.Net.new(address, outer_length) else return
  inner = addr.Net.new(other else address, inner_length) else return
  expect "{named("{outer}")}" == "{outer}"
  expect is_around("{outer}", "{inner}") == outer.contains_net(inner)
}
