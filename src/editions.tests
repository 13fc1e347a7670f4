test "a draft takes 20,000 files and 100,000 parts, and no more" {
  var draft = Draft()
  for i in 0..20_000 { draft.add_file("f{i}") }
  expect draft.add_file("one-more") fails :large

  for _ in 0..100_000 { draft.add_part(:insert("license")) }
  expect draft.add_part(:insert("license")) fails :large
}
