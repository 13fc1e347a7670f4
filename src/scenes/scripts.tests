// Which files in a copy are executable.
import server/scenarios { start }
import ../plain
import ./steps { begin, Begun, data, manage, send, set_details, size_and_crc, with_server }

with scenarios

// Checks that Ann's download of `s` is a copy of these files, with this size and CRC.
fn check_anns_copy(files: [(Text, List<u8>)], totals: Str) -> Begun {
  ann = begin("ann", "s", plain.zip_of(files))
  expect size_and_crc(ann.bytes) == totals
  ann.check_stat("ann")
  ann.check_whole("ann")
  scenarios.close("ann")
  ann
}

fn installer_for(license: Str) -> List<(Text, List<u8>)> {
  [("LICENSE", copy license.bytes), ("install.sh", concat(["#!/bin/sh\necho {license}\n"]))]
}

test "a script is executable in every range and checksum, and still is after a restart" {
  with_server(() => {
    script = "FILE install.sh\n{data("#!/bin/sh\necho ")}INSERT license\n{data("\n")}"
    expect manage("PUBLISH s\nFILE LICENSE\nINSERT license\n{script}END\n") == "OK 1"
    expect set_details("ann", "s", "Pro") == "OK"
    a = check_anns_copy(installer_for("Pro"), "230 f95bc907")

    expect a.bytes[192] == 0xed
    for (from, size, sum) in [(0, 192, "407a7354"), (192, 1, "0cb97148"), (193, 37, "d6a43390")] {
      expect send("buyer", "CRC {a.id} {from} {size}\n") == "OK {size} {sum}\n"
      a.check_range("buyer", from, from + size)
    }

    scenarios.kill()
    start([])
    expect check_anns_copy(installer_for("Pro"), "230 f95bc907").id == a.id
    expect set_details("ann", "s", "Team") == "OK"
    expect check_anns_copy(installer_for("Team"), "232 3519ae19").id != a.id
  })
}

// Publishes `s`, each of whose files has these contents, and checks Ann's copy.
fn check_copy_of(paths: [Text], contents: Str, totals: Str) {
  files = paths.map(path => "FILE {path}\n{data(contents)}").join("")
  expect manage("PUBLISH s\n{files}END\n") == "OK 1"
  expect set_details("ann", "s", "Pro") == "OK"
  _ = check_anns_copy(paths.map(path => (copy path, copy contents.bytes)), totals)
}

test "a file is a script if its name ends in .sh, or it's directly inside a folder named bin" {
  paths: List<Text> = [
    "a.sh", ".sh", "tools/set up.sh", "bin/build", "bin/notes.txt", "vendor/bin/lint",
  ]
  with_server(() => check_copy_of(paths, "", "596 9b4dd161"))
}

test "no other file is a script, even if it begins with #!" {
  paths: List<Text> = [
    "RUN.SH", "a.sh.txt", "crash", "old.sh/readme", "sbin/x", "bin/lib/x", "tools/bin",
    "vendor/Bin/x",
  ]
  with_server(() => check_copy_of(paths, "#!/bin/sh", "838 cd7dcdc4"))
}
