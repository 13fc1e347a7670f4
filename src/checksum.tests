import crc

test "checksums join and split as their bytes do" (first: List<u8>, second: List<u8>) {
  (a, b, both) = (crc.crc32(0, first), crc.crc32(0, second), crc.crc32(0, first + second))
  expect combine(a, b, second.size) == both
  expect of_suffix(a, both, second.size) == b
}

test "gigabytes of zeros, joined by doubling, have the checksum that zlib gives them" {
  var sum = crc.crc32(0, [0])
  for level in 0..32 { sum = combine(sum, sum, 1 << level) }
  expect sum == 0xd202_ef8d
  expect combine(crc.crc32(0, "123456789"), sum, 1 << 32) == 0xc49e49
}
