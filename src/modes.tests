import ./plain

const names: List<Text> = ["bin", "Bin", "sbin", "bin.d", "a.sh", ".sh", "a.SH", "sh", "é"]

test "the rule for scripts agrees with the plain one on paths that nearly match" {
  for a in names {
    for b in names {
      for path in [copy a, "{a}/{b}"] + names.map(c => "{a}/{b}/{c}") {
        expect is_script(path) == plain.is_script(path)
      }
    }
  }
}
