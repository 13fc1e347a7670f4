// An edition of one file and no shared bytes, for the tests that never read a pack.
pub fn stub_edition(path: FilePath, parts: [Part] = []) -> Edition {
  Edition {
    pack: Frozen.of(Pack { name: "p", size: 0, running_crcs: [] }),
    files: Frozen.of([File { path, parts }]),
  }
}

test "a draft takes 20,000 files and 100,000 parts, and no more" {
  var draft = Draft()
  for i in 0..20_000 { draft.add_file("f{i}") }
  expect draft.add_file("one-more") fails :large

  for _ in 0..100_000 { draft.add_part(:insert("license")) }
  expect draft.add_part(:insert("license")) fails :large
}

test "a path takes every ASCII character but the controls, the backslash and the colon" {
  code = each(0..128)
  is_allowed = 32 <= code <= 126 and code != 92 and code != 58
  expect (FilePath.of("a{Char(u8(code))}b") is not none) == is_allowed
}
