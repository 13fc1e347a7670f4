// Arithmetic on CRC-32s: the checksum of two parts joined, or of what follows a prefix, worked out
// from checksums and sizes alone.
//
// A CRC is a polynomial over GF(2), kept here with its bits reversed. Appending a byte multiplies
// the earlier bytes' share of it by x^8, modulo the generator.
part proofs/checksum

import crc { Crc, crc32_of }

const generator: u32 = 0xedb8_8320
const one: u32 = 0x8000_0000  // The polynomial 1.

// Returns the CRC-32 of two parts joined, from the CRC-32 of each and the size of the second.
pub fn combine(first: u32, second: u32, second_size: Size) -> u32 {
  claim result == carried(first, second_size) ^ second

  skip_bytes(first, second_size) ^ second
}

// Returns the CRC-32 of the last `suffix_size` bytes of something, from the CRC-32 of the bytes
// before them and that of the whole.
pub fn of_suffix(prefix: u32, whole: u32, suffix_size: Size) -> u32 {
  claim result == carried(prefix, suffix_size) ^ whole

  skip_bytes(prefix, suffix_size) ^ whole
}

// What a prefix with this checksum contributes to the checksum after `count` more bytes.
pub spec fn carried(sum: u32, count: Int) -> u32 { shifted(sum, 8 * count) }

spec fn shifted(value: u32, bits: Int) -> u32 { Crc.shift_bits(value, generator, bits) }

// This is why the arithmetic above gives the checksum of the bytes.
pub proof fn checksum_of_join(first: [u8], second: [u8]) {
  claim crc32_of(0, first + second)
    == carried(crc32_of(0, first), second.size) ^ crc32_of(0, second)

  crc.crc32_of_concatenation(0, first, second)
  register_is_linear(crc32_of(0, first), 0xffff_ffff, second, second.size)
}

// Multiplies by x^(8 * count), with one multiplication for each bit that's set in `count`.
fn skip_bytes(value: u32, count: Size) -> u32 {
  claim result == carried(value, count)

  var product = value, left: Int = count, level = 0
  spec var done = 0
  while left > 0 {
    invariant 0 <= level <= 57 and 0 <= left and 0 <= done and done + left * (1 << level) == count
    invariant product == shifted(value, 8 * done)

    if left % 2 == 1 {
      proof multiplying_shifts(product, 8 * (1 << level))
      proof crc.shift_bits_add(value, generator, 8 * done, 8 * (1 << level))
      product = multiply(product, powers.items[level])
      spec done += 1 << level
    }

    left /= 2
    level += 1
  }

  product
}

// Item i is x^(8 * 2^i). There's one for each bit of a Size.
type Powers { items: List<u32> }
  claim @items.size == 57
  claim every i in 0..57 { @items[i] == shifted(one, 8 * (1 << i)) }

const powers: Powers = Powers.new()

fn Powers.new() -> Powers {
  var items = List<u32>(), square = one >> 8
  prove square == shifted(one, 8)
  for level in 0..57 {
    invariant items.size == level and square == shifted(one, 8 * (1 << level))

    proof multiplying_shifts(square, 8 * (1 << level))
    proof crc.shift_bits_add(one, generator, 8 * (1 << level), 8 * (1 << level))
    items.push(square)
    square = multiply(square, square)
  }

  Powers { items }
}

// Multiplies two polynomials modulo the generator, by Horner's rule.
fn multiply(a: u32, b: u32) -> u32 {
  claim result == partial_product(a, b, 32)

  var product: u32 = 0
  for bit in 0..32 {
    invariant product == partial_product(a, b, bit)

    product = times_x(product) ^ (b *% ((a >> bit) & 1))
  }

  product
}

fn times_x(value: u32) -> u32 { (value >> 1) ^ (generator *% (value & 1)) }
