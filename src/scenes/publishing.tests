// Which bundles are accepted, and what a refused or abandoned upload leaves behind.
import server/scenarios { checkpoint, send_sigterm, start, wait }
import ../plain
import ./steps {
  begin, begin_for_ann, data, manage, pack_count, pack_paths, send, size_and_crc, token,
  with_server,
}

with scenarios

test "an edition that there's no room to save gives its pack's room back" {
  with_server(() => {
    // The pack is one whole block, so it has all been written by the time the disk is full.
    upload = "AUTH {token}\nPUBLISH aurora\nFILE a\n{data("x".repeat(65_536))}"
    expect send("shop", upload) == "OK\n"
    scenarios.set_disk_fault(:full)
    expect send("shop", "END\n") == "ERR down\n"
    expect pack_count() == 0
  })
}

test "a pack that can't be synced is removed, whether or not it has been renamed" {
  with_server(() => {
    ann = begin_for_ann()
    before = pack_paths()
    expect send("shop", "AUTH {token}\nPUBLISH aurora\nFILE a\n{data("x")}") == "OK\n"

    // The pack is synced when it's finished and again before its rename, and the folder after that.
    scenarios.set_disk_fault(:error_after(each(0..3)))
    since = checkpoint()
    expect send("shop", "END\n") == "ERR down\n"
    expect since.was_logged("can't use a pack")
    expect pack_paths() == before
    ann.check_whole("ann")
  })
}

type Mishap =
  | malformed
  | too_large
  | clashing_paths
  | hang_up
  | silence
  | shutdown
  | crash
  | full_disk

test "however an upload comes to nothing, it leaves nothing on the disk" {
  with_server(() => {
    ann = begin_for_ann()
    upload = "AUTH {token}\nPUBLISH aurora\nFILE a\n{data("x".repeat(each(0, 9, 65_536)))}"
    expect send("shop", upload) == "OK\n"
    match each(Mishap.all) {
      :malformed => expect send("shop", "FILE ../b\n") == "ERR bad\n"
      :too_large => expect send("shop", "DATA 4000000001\n") == "ERR large\n"
      :clashing_paths => expect send("shop", "FILE a/b\nEND\n") == "ERR duplicate\n"
      :hang_up => scenarios.close("shop")
      :silence => wait(2m)
      :shutdown => {
        send_sigterm()
        start([])
      }
      :crash => {
        scenarios.kill()
        start([])
      }
      :full_disk => {
        scenarios.set_disk_fault(:full)
        expect send("shop", "END\n") == "ERR down\n"
      }
    }

    wait(1s)
    expect pack_count() == 1
    ann.check_whole("ann")
  })
}

test "an upload that's abandoned changes nothing" {
  with_server(() => {
    ann = begin_for_ann()
    expect manage("PUBLISH aurora\nFILE a\nDATA 9\nhalf") == ""
    wait(1s)
    expect begin("ann", "aurora", ann.bytes).id == ann.id
  })
}

test "each bundle's editions are numbered from 1" {
  with_server(() => {
    files = "FILE my theme/é.css\n{data("a\nEND\n")}INSERT color\nFILE empty\nEND\n"
    expect manage("PUBLISH aurora\n{files}") == "OK 1"
    expect manage("PUBLISH aurora-pro\n{files}") == "OK 1"
    expect manage("PUBLISH aurora\n{files}") == "OK 2"
  })
}

test "a bundle that's malformed, too large or unsafe to unpack is rejected" {
  with_server(() => {
    for path in ["", "/etc/passwd", "../a", "a/../../b", "a/./b", "a/", "a\\b", "c:a", "a\tb"] {
      expect manage("PUBLISH aurora\nFILE {path}\nEND\n") == "ERR bad"
    }

    for (lines, reason) in [
      ("", "bad"),
      ("INSERT license\n", "bad"),
      ("DATA 1\nx\n", "bad"),
      ("FILE a\nDATA 1\nxy\n", "bad"),
      ("FILE a\nFILE a\n", "duplicate"),
      ("FILE a/b/c\nFILE a/b\n", "duplicate"),
      ("FILE a\nDATA 1\nx\nDATA 4000000000\n", "large"),
    ] {
      expect manage("PUBLISH aurora\n{lines}END\n") == "ERR {reason}"
    }

    expect manage("PUBLISH aurora\nFILE a\nEND\n") == "OK 1"
  })
}

// Publishes the bundle `t`, each of whose files holds one byte.
fn publish_paths(paths: [Text]) -> Text {
  manage("PUBLISH t\n{paths.map(path => "FILE {path}\n{data("x")}").join("")}END\n")
}

test "a bundle is refused if unpacking it on Windows or macOS would lose a file" {
  with_server(() => {
    for (first, second) in [
      ("LICENSE", "license"),
      ("\u{e9}.css", "E\u{301}.CSS"),
      ("straße", "STRASSE"),
      ("Docs", "docs/a"),
      ("docs/a", "Docs"),
    ] {
      expect publish_paths([first, second]) == "ERR duplicate"
    }

    for path in ["notes.", "a /b", ".. /x"] { expect publish_paths([path]) == "ERR bad" }
    expect pack_count() == 0
  })
}

test "paths that lose no file are accepted, and go into the copy exactly as given" {
  with_server(() => {
    paths: List<Text> = ["Css/a", "css/b", ".htaccess", "e.txt", "e\u{301}.txt", " a b"]
    expect publish_paths(paths) == "OK 1"
    expect manage("DETAILS ann t\nEND\n") == "OK"
    ann = begin("ann", "t", plain.zip_of(paths.map(path => (copy path, copy "x".bytes))))
    expect size_and_crc(ann.bytes) == "554 7d1593f7"
    ann.check_whole("ann")
  })
}

test "a name may have 64 letters, and a path 255 bytes with no control character" {
  with_server(() => {
    (name, path) = ("n".repeat(64), "p".repeat(255))
    expect manage("PUBLISH {name}\nFILE {path}\nEND\n") == "OK 1"
    expect manage("PUBLISH {name}n\nFILE a\nEND\n") == "ERR bad"
    expect publish_paths(["{path}p"]) == "ERR bad"
    expect publish_paths(["é".repeat(128)]) == "ERR bad"
    expect publish_paths(["a\u{7f}b"]) == "ERR bad"
  })
}
