part of checksum

// The product of `b` and the polynomial in the lowest `bits` bits of `a`.
spec fn partial_product(a: u32, b: u32, bits: Int) -> u32 {
  decreases bits

  if bits <= 0 or bits > 32 { return 0 }
  Crc.shift_one_bit(partial_product(a, b, bits - 1), generator) ^ (b *% ((a >> (bits - 1)) & 1))
}

proof fn product_with_one(a: u32, bits: Int) {
  require 1 <= bits <= 32
  claim partial_product(a, one, bits) == a <<% (32 - bits)
  decreases bits

  if bits > 1 { product_with_one(a, bits - 1) }
}

proof fn product_follows_shift(a: u32, b: u32, bits: Int) {
  require 0 <= bits <= 32
  claim partial_product(a, Crc.shift_one_bit(b, generator), bits)
    == Crc.shift_one_bit(partial_product(a, b, bits), generator)
  decreases bits

  if bits > 0 { product_follows_shift(a, b, bits - 1) }
}

// Multiplying by x^n is the same as n shifts.
proof fn multiplying_shifts(a: u32, n: Int) {
  require n >= 0
  claim partial_product(a, shifted(one, n), 32) == shifted(a, n)
  decreases n

  if n == 0 {
    product_with_one(a, 32)
  } else {
    multiplying_shifts(a, n - 1)
    product_follows_shift(a, shifted(one, n - 1), 32)
  }
}

// A difference in the starting register is only shifted by the bytes that follow.
proof fn register_is_linear(difference: u32, start: u32, data: [u8], n: Int) {
  require 0 <= n <= data.size
  claim Crc.register_after(difference ^ start, generator, data, n)
    == shifted(difference, 8 * n) ^ Crc.register_after(start, generator, data, n)
  decreases n

  if n > 0 {
    register_is_linear(difference, start, data, n - 1)
    spec fed = Crc.register_after(start, generator, data, n - 1) ^ u32(data[n - 1])
    spec moved = shifted(difference, 8 * (n - 1))
    spec rest = Crc.register_after(start, generator, data, n - 1)
    xor_regroups(moved, rest, u32(data[n - 1]))
    prove Crc.register_after(difference ^ start, generator, data, n) == shifted(moved ^ fed, 8)
    prove Crc.register_after(start, generator, data, n) == shifted(fed, 8)
    crc.shift_bits_add(difference, generator, 8 * (n - 1), 8)
  }
}

proof fn xor_regroups(a: u32, b: u32, c: u32) { claim (a ^ b) ^ c == a ^ (b ^ c) }
