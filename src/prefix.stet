// IPv4 and IPv6 prefixes, and whether one contains another.
import addr
import u128 { U128 }

pub type Length = Int where 0 <= it <= 128

pub table Family | width: Length {
  ipv4           | 32
  ipv6           | 128
}

// `address` begins at the top bit in both families, so an IPv4 address fills the top 32 bits.
pub type Prefix {
  pub readonly family: Family,
  pub readonly address: U128,
  pub readonly length: Length,
}

// Reads a prefix such as 192.0.2.0/24. The length is required, and no bit may be set after it.
pub fn parse(text: Str) -> Prefix? {
  if not text.has('/') { return none }
  network = try addr.parse_net(text)
  length = network.prefix_length
  match network.first {
    :v4(bits) => Prefix { family: :ipv4, address: U128 { high: u64(bits) << 32 }, length }
    :v6(high, low) => Prefix { family: :ipv6, address: U128 { high, low }, length }
  }
}

pub fn Prefix.first_address(self) -> addr.Addr {
  match @family {
    :ipv4 => :v4(u32(@address.high >> 32))
    :ipv6 => :v6(@address.high, @address.low)
  }
}

pub Prefix is Shown {
  fn text(self) -> Text { "{@first_address()}/{@length}" }
}

// Whether every address of `inner` is in this prefix.
pub fn Prefix.contains(self, inner: Prefix) -> Bool {
  claim result
    == (@family == inner.family
      and @length <= inner.length
      and leading_bits_agree(@address, inner.address, @length))

  @family == inner.family
    and @length <= inner.length
    and have_same_start(@address, inner.address, @length)
}

fn have_same_start(a: U128, b: U128, length: Length) -> Bool {
  claim result == leading_bits_agree(a, b, length) by bits

  a.bit_xor(b).shr(128 - length) == u128.zero
}

spec fn leading_bits_agree(a: U128, b: U128, length: Length) -> Bool {
  every position in 0..128 {
    if position < length { bit(a, position) == bit(b, position) }
  }
}

// Position 0 is an address's first bit.
spec fn bit(address: U128, position: Int) -> u64 {
  require 0 <= position < 128

  if position < 64 {
    (address.high >> (63 - position)) & 1
  } else {
    (address.low >> (127 - position)) & 1
  }
}
