test "a name takes just letters, digits and three marks" {
  allowed = "abcdefghijklmnopqrstuvwxyzABCDEFGHIJKLMNOPQRSTUVWXYZ0123456789-_."
  name = "{Char(u8(each(0..256)))}"
  expect (Name.of(name) is not none) == allowed.contains(name)
}

test "a name has 1 to 64 characters" {
  size = each(0..70)
  expect (Name.of("n".repeat(size)) is not none) == (1 <= size <= 64)
}
