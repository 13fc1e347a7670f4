// These tests run the real main on a simulated network, disk and clock.
import crc
import runtime
import tasks
import server/scenarios { checkpoint, power_loss, send_sigterm, start, wait, write_bytes }
import ./plain

with scenarios

const token = "a-token-for-the-tests"

fn with_server(scenario: fn()) {
  scenarios.run(main, settings: ["--listen", "127.0.0.1:8090", "TOKENS=shop:{token}"], scenario)
}

// Sends bytes on the named connection, and returns what arrives.
fn send(connection: Str, bytes: [u8]) -> Text {
  write_bytes(connection, bytes, 10s).bytes().utf8_lossy()
}

// Sends a command on a new connection that has the marketplace's token, and returns the reply.
fn manage(command: [u8], connection: Str = "shop") -> Text {
  request = concat(["AUTH {token}\n", command])
  reply = scenarios.write_bytes_until(connection, request, 10s, so_far => so_far.bytes() != "OK\n")
  scenarios.close(connection)
  reply.bytes().utf8_lossy().trim_prefix("OK\n").trim_end()
}

fn field(name: Str, value: Str) -> Text { "FIELD {name} {value.size}\n{value}\n" }

fn data(bytes: Str) -> Text { "DATA {bytes.size}\n{bytes}\n" }

// Publishes a small bundle, which has the license in two files and an option in one.
fn publish(edition: Str) -> Text {
  manage(concat([
    "PUBLISH aurora\n",
    "FILE LICENSE\nINSERT license\n",
    "FILE notes.txt\n{data(edition)}",
    "FILE css/site.css\n{data("/* ")}INSERT license\n{data(" */ color: ")}INSERT color\n{data(";")}",
    "END\n",
  ]))
}

// The copy that a buyer should get of that bundle.
fn full_copy(edition: Str, license: Str, color: Str) -> List<u8> {
  plain.zip_of([
    ("LICENSE", copy license.bytes),
    ("notes.txt", copy edition.bytes),
    ("css/site.css", concat(["/* {license} */ color: {color};"])),
  ])
}

fn set_details(buyer: Str, license: Str, color: Str, connection: Str = "shop") -> Text {
  manage(
    "DETAILS {buyer} aurora\n{field("license", license)}{field("color", color)}END\n",
    connection,
  )
}

fn size_and_crc(bytes: [u8]) -> Text { "{bytes.size} {crc.crc32(0, bytes).hex(8)}" }

// Begins a download, checks that it's announced as the expected copy, and returns its id.
fn begin(buyer: Str, expected: [u8]) -> Text {
  reply = manage("BEGIN {buyer} aurora\n")
  id = reply.words().get(1) else panic("the reply has no id")
  expect reply == "OK {id} {size_and_crc(expected)}"
  id
}

// Fetches a range, and checks that its checksum and its bytes are those of the expected copy.
fn check_range(connection: Str, id: Str, expected: [u8], from: Int, to: Int) {
  reply = write_bytes(connection, "GET {id} {from} {to - from}\n", 10s).bytes()
  expect reply == concat(["OK {size_and_crc(expected[from..to])}\n", expected[from..to]])
  expect send(connection, "CRC {id} {from} {to - from}\n")
    == "OK {size_and_crc(expected[from..to])}\n"
}

// Publishes the bundle and begins Ann's download. Returns its id, and the copy that she should get.
fn begin_for_ann(edition: Str = "one") -> (Text, List<u8>) {
  expect publish(edition) == "OK 1"
  expect set_details("ann", "Licensed to Ann", "red") == "OK"
  expected = full_copy(edition, "Licensed to Ann", "red")
  (begin("ann", expected), expected)
}

test "ranges of any length join into the copy that's built in full" {
  with_server(() => {
    (id, expected) = begin_for_ann()
    expect send("ann", "STAT {id}\n") == "OK {size_and_crc(expected)}\n"
    step = each(3, 50, 1_000)
    for from in 0..expected.size by step {
      check_range("ann", id, expected, from, min(from + step, expected.size))
    }

    check_range("ann", id, expected, 0, 0)
    check_range("ann", id, expected, expected.size, expected.size)
  })
}

test "a range can span several blocks and windows" {
  with_server(() => {
    (id, expected) = begin_for_ann(List.filled_by(60_000, i => "{i}").join(""))
    check_range("ann", id, expected, 0, expected.size)
    check_range("ann", id, expected, 65_000, 200_001)
  })
}

test "a range can span several stretches, and a file can too" {
  with_server(() => {
    // The files before and after the long one take two stretches each, and it takes three.
    var lines = "", files = List<(Text, List<u8>)>()
    for i in 0..201 {
      repeats = if i == 100 { 300 } else { 1 }
      lines.add("FILE {i}\n" + "{data("{i} for ")}INSERT license\n".repeat(repeats))
      files.push(("{i}", concat(["{i} for Ann".repeat(repeats)])))
    }

    expect manage("PUBLISH aurora\n{lines}END\n") == "OK 1"
    expect set_details("ann", "Ann", "red") == "OK"
    expected = plain.zip_of(files)
    id = begin("ann", expected)
    check_range("ann", id, expected, 0, expected.size)
    for from in 0..expected.size by 997 {
      check_range("ann", id, expected, from, min(from + 2_000, expected.size))
    }
  })
}

test "a query needs a download's id, and a range inside it" {
  with_server(() => {
    (id, expected) = begin_for_ann()
    for i, (request, reason) in [
      ("STAT {"0".repeat(32)}", "missing"),
      ("GET {id[..31]} 0 1", "missing"),
      ("GET {id} 0 {expected.size + 1}", "range"),
      ("GET {id} {expected.size} 1", "range"),
      ("GET {id} {expected.size + 1} 0", "range"),
      ("GET {id} {1 << 56} {1 << 56}", "range"),
      ("GET {id} 0 {Int.max_value()}", "bad"),
      ("CRC {id[..31]} 0 1", "missing"),
      ("CRC {id} 1 {expected.size}", "range"),
      ("GET {id} -1 1", "bad"),
      ("GET {id} 0", "bad"),
    ] {
      expect send("client-{i}", "{request}\n") == "ERR {reason}\n"
    }
  })
}

test "a download resumes days later, after new details, a new edition and a power failure" {
  with_server(() => {
    (id, expected) = begin_for_ann()
    check_range("monday", id, expected, 0, 40)
    expect set_details("ann", "Licensed to Ann's company", "green") == "OK"
    expect publish("the second edition") == "OK 2"
    changed = full_copy("the second edition", "Licensed to Ann's company", "green")
    new_id = begin("ann", changed)

    power_loss()
    scenarios.move_clock(scenarios.day * 4)
    start([])
    check_range("friday", id, expected, 40, expected.size)
    check_range("friday", new_id, changed, 0, changed.size)
  })
}

test "parallel ranges stay consistent while the details change" {
  with_server(() => {
    (id, expected) = begin_for_ann()
    edges = [0, 45, 200, expected.size]
    simulate(only: [], () => {
      _ = tasks.map_index(4, i => {
        if i == 3 {
          expect set_details("ann", "Another license", "blue") == "OK"
        } else {
          check_range("part-{i}", id, expected, edges[i], edges[i + 1])
        }
      })
    })
  })
}

test "a download that begins while the details change has all of the old or all of the new" {
  with_server(() => {
    (_, before) = begin_for_ann()
    after = full_copy("one", "Another license", "blue")
    (_, reply) = simulate(
      only: [],
      () => tasks.all(
        () => set_details("ann", "Another license", "blue", connection: "editor"),
        () => manage("BEGIN ann aurora\n"),
      ),
    )

    id = reply.words().get(1) else panic("the reply has no id")
    expected = if reply == "OK {id} {size_and_crc(before)}" { before } else { after }
    expect reply == "OK {id} {size_and_crc(expected)}"
    check_range("ann", id, expected, 0, expected.size)
  })
}

test "a transfer that's under way isn't altered by new details, a new edition or other buyers" {
  with_server(() => {
    (id, expected) = begin_for_ann(List.filled_by(60_000, i => "{i}").join(""))

    // She reads nothing yet, so the server has to wait partway through her copy.
    var received = write_bytes("ann", "GET {id} 0 {expected.size}\n", 0s).bytes()
    expect received.size < expected.size / 2
    expect publish("two") == "OK 2"
    for buyer in ["ann", "bob"] {
      expect set_details(buyer, "For {buyer}", "blue") == "OK"
      other = full_copy("two", "For {buyer}", "blue")
      check_range("other", begin(buyer, other), other, 0, other.size)
    }

    received.extend(write_bytes("ann", "", 10s).bytes())
    expect received == concat(["OK {size_and_crc(expected)}\n", expected])
  })
}

// These run many times, each with a different fault inside `simulate`: a crash, a power loss, a
// full disk or a failed sync, at each write and sync in turn.
test "whatever fails, an edition is published whole or not at all, and older downloads go on" {
  with_server(() => {
    (id, first) = begin_for_ann()
    reply = simulate(() => publish("two"))

    second = full_copy("two", "Licensed to Ann", "red")
    begun = manage("BEGIN ann aurora\n")
    power_loss()
    start([])
    check_range("ann", id, first, 0, first.size)
    if reply == "OK 2" or begun != "OK {id} {size_and_crc(first)}" {
      check_range("ann", begin("ann", second), second, 0, second.size)
    }
  })
}

test "whatever fails, details and a download that were confirmed are kept" {
  with_server(() => {
    (_, before) = begin_for_ann()
    after = full_copy("one", "Another license", "blue")
    (saved, begun) = simulate(() => {
      (set_details("ann", "Another license", "blue"), manage("BEGIN ann aurora\n"))
    })

    power_loss()
    start([])
    if saved == "OK" { _ = begin("ann", after) }
    if begun.words().list() is ["OK", id, _, _] {
      is_new = saved == "OK" or begun != "OK {id} {size_and_crc(before)}"
      expected = if is_new { after } else { before }
      check_range("ann", id, expected, 0, expected.size)
    }
  })
}

// The files in the data folder, apart from the packs.
type StoreFiles = Map<Text, List<u8>>

fn is_in_store(path: Str) -> Bool {
  path.starts_with("data/") and not path.starts_with("data/packs/")
}

// Stops the server, and starts it with these files in place of its store. Returns those that it
// had.
fn swap_store(files: StoreFiles) -> StoreFiles {
  send_sigterm()
  taken = scenarios.main_host().edit_disk(disk => {
    var taken = copy disk.files
    taken.retain((path, _) => is_in_store(path))
    disk.files.retain((path, _) => not is_in_store(path))
    for path, bytes in files { disk.files[path] = bytes }
    taken
  })

  start([])
  taken
}

test "a download resumes once a mislaid store is back, even if an empty one was published to" {
  with_server(() => {
    (id, expected) = begin_for_ann()
    mislaid = swap_store(Map())
    expect publish("two") == "OK 1"
    send_sigterm()
    start([])

    _ = swap_store(mislaid)
    check_range("ann", id, expected, 0, expected.size)
  })
}

// A store, and the copies of the downloads that were begun in it.
type Backup { files: StoreFiles = Map(), copies: Map<Text, List<u8>> = Map() }
type Upkeep = publish | back_up | restore(which: u8)
type Upkeeps = List<Upkeep> where it.size <= 6

test "whichever stores were used in between, each still serves its downloads" (steps: Upkeeps) {
  with_server(() => {
    (first_id, first) = begin_for_ann()
    var backups: List<Backup> = [Backup {}], copies = Map.of_pairs([(first_id, first)])
    for i, step in steps {
      match step {
        :publish => {
          expect publish("edition {i}").starts_with("OK ")
          expect set_details("ann", "MIT", "red") == "OK"
          expected = full_copy("edition {i}", "MIT", "red")
          copies[begin("ann", expected)] = expected
        }
        :back_up => {
          files = swap_store(Map())
          _ = swap_store(files)
          backups.push(Backup { files, copies })
        }
        :restore(which) => {
          restored = backups[Int(which) % backups.size]
          backups.push(Backup { files: swap_store(restored.files), copies })
          copies = restored.copies
        }
      }
    }

    backups.push(Backup { files: swap_store(Map()), copies })
    for backup in backups {
      _ = swap_store(backup.files)
      for id, expected in backup.copies {
        check_range("ann", id, expected, 0, expected.size)
        scenarios.close("ann")
      }
    }
  })
}

fn pack_paths() -> List<Text> {
  scenarios.main_host()
    .edit_disk(disk => disk.files.keys().filter(path => path.starts_with("data/packs/")))
}

fn pack_count() -> Int { pack_paths().size }

test "an edition that there's no room to save gives its pack's room back" {
  with_server(() => {
    // The pack is one whole block, so it has all been written by the time the disk is full.
    upload = "AUTH {token}\nPUBLISH aurora\nFILE a\n{data("x".repeat(65_536))}"
    expect send("shop", upload) == "OK\n"
    scenarios.set_disk_fault(:full)
    expect send("shop", "END\n") == "ERR down\n"
    expect pack_count() == 0
  })
}

test "a pack that can't be synced is removed, whether or not it has been renamed" {
  with_server(() => {
    (id, expected) = begin_for_ann()
    before = pack_paths()
    expect send("shop", "AUTH {token}\nPUBLISH aurora\nFILE a\n{data("x")}") == "OK\n"

    // The pack is synced when it's finished and again before its rename, and the folder after that.
    scenarios.set_disk_fault(:error_after(each(0..3)))
    since = checkpoint()
    expect send("shop", "END\n") == "ERR down\n"
    expect since.was_logged("can't use a pack")
    expect pack_paths() == before
    check_range("ann", id, expected, 0, expected.size)
  })
}

type Ending =
  | malformed
  | too_large
  | clashing_paths
  | hang_up
  | silence
  | shutdown
  | crash
  | full_disk

test "however an upload comes to nothing, it leaves nothing on the disk" {
  with_server(() => {
    (id, expected) = begin_for_ann()
    upload = "AUTH {token}\nPUBLISH aurora\nFILE a\n{data("x".repeat(each(0, 9, 65_536)))}"
    expect send("shop", upload) == "OK\n"
    match each(Ending.all) {
      :malformed => expect send("shop", "FILE ../b\n") == "ERR bad\n"
      :too_large => expect send("shop", "DATA 4000000001\n") == "ERR large\n"
      :clashing_paths => expect send("shop", "FILE a/b\nEND\n") == "ERR duplicate\n"
      :hang_up => scenarios.close("shop")
      :silence => wait(2m)
      :shutdown => {
        send_sigterm()
        start([])
      }
      :crash => {
        scenarios.kill()
        start([])
      }
      :full_disk => {
        scenarios.set_disk_fault(:full)
        expect send("shop", "END\n") == "ERR down\n"
      }
    }

    wait(1s)
    expect pack_count() == 1
    check_range("ann", id, expected, 0, expected.size)
  })
}

test "an upload that's abandoned changes nothing" {
  with_server(() => {
    (id, expected) = begin_for_ann()
    expect manage("PUBLISH aurora\nFILE a\nDATA 9\nhalf") == ""
    wait(1s)
    expect begin("ann", expected) == id
  })
}

test "BEGIN gives the same download until the details or the bundle change" {
  with_server(() => {
    expect publish("one") == "OK 1"
    for buyer in ["ann", "bob"] { expect set_details(buyer, "MIT", "red") == "OK" }
    first = begin("ann", full_copy("one", "MIT", "red"))
    expect begin("bob", full_copy("one", "MIT", "red")) != first
    expect set_details("ann", "MIT", "red") == "OK"
    expect begin("ann", full_copy("one", "MIT", "red")) == first

    expect set_details("ann", "MIT", "green") == "OK"
    second = begin("ann", full_copy("one", "MIT", "green"))
    expect publish("two") == "OK 2"
    third = begin("ann", full_copy("two", "MIT", "green"))
    expect Set.of([first, second, third]).size == 3
  })
}

test "BEGIN needs a bundle, a purchase and every field" {
  with_server(() => {
    expect set_details("ann", "MIT", "red") == "OK"
    expect manage("BEGIN ann aurora\n") == "ERR missing"
    expect publish("one") == "OK 1"
    expect manage("BEGIN bob aurora\n") == "ERR missing"

    // DETAILS replaces all of the fields, so this drops the color.
    expect manage("DETAILS ann aurora\n{field("license", "MIT")}END\n") == "OK"
    expect manage("BEGIN ann aurora\n") == "ERR unfilled"
  })
}

test "each bundle's editions are numbered from 1" {
  with_server(() => {
    files = "FILE my theme/é.css\n{data("a\nEND\n")}INSERT color\nFILE empty\nEND\n"
    expect manage("PUBLISH aurora\n{files}") == "OK 1"
    expect manage("PUBLISH aurora-pro\n{files}") == "OK 1"
    expect manage("PUBLISH aurora\n{files}") == "OK 2"
  })
}

test "a bundle that's malformed, too large or unsafe to unpack is rejected" {
  with_server(() => {
    for path in ["", "/etc/passwd", "../a", "a/../../b", "a/./b", "a/", "a\\b", "c:a", "a\tb"] {
      expect manage("PUBLISH aurora\nFILE {path}\nEND\n") == "ERR bad"
    }

    for (lines, reason) in [
      ("", "bad"),
      ("INSERT license\n", "bad"),
      ("DATA 1\nx\n", "bad"),
      ("FILE a\nDATA 1\nxy\n", "bad"),
      ("FILE a\nFILE a\n", "duplicate"),
      ("FILE a/b/c\nFILE a/b\n", "duplicate"),
      ("FILE a\nDATA 1\nx\nDATA 4000000000\n", "large"),
    ] {
      expect manage("PUBLISH aurora\n{lines}END\n") == "ERR {reason}"
    }

    expect manage("PUBLISH aurora\nFILE a\nEND\n") == "OK 1"
  })
}

// Publishes the bundle `t`, each of whose files holds one byte.
fn publish_paths(paths: [Text]) -> Text {
  manage("PUBLISH t\n{paths.map(path => "FILE {path}\n{data("x")}").join("")}END\n")
}

test "a bundle is refused if unpacking it on Windows or macOS would lose a file" {
  with_server(() => {
    for (first, second) in [
      ("LICENSE", "license"),
      ("\u{e9}.css", "E\u{301}.CSS"),
      ("straße", "STRASSE"),
      ("Docs", "docs/a"),
      ("docs/a", "Docs"),
    ] {
      expect publish_paths([first, second]) == "ERR duplicate"
    }

    for path in ["notes.", "a /b", ".. /x"] { expect publish_paths([path]) == "ERR bad" }
    expect pack_count() == 0
  })
}

test "paths that lose no file are accepted, and go into the copy exactly as given" {
  with_server(() => {
    paths: List<Text> = ["Css/a", "css/b", ".htaccess", "e.txt", "e\u{301}.txt", " a b"]
    expect publish_paths(paths) == "OK 1"
    expect manage("DETAILS ann t\nEND\n") == "OK"
    reply = manage("BEGIN ann t\n")
    id = reply.words().get(1) else panic("the reply has no id")
    expect reply == "OK {id} 554 7d1593f7"
    check_range("ann", id, plain.zip_of(paths.map(path => (copy path, copy "x".bytes))), 0, 554)
  })
}

test "a name may have 64 letters, and a path 255 bytes with no control character" {
  with_server(() => {
    (name, path) = ("n".repeat(64), "p".repeat(255))
    expect manage("PUBLISH {name}\nFILE {path}\nEND\n") == "OK 1"
    expect manage("PUBLISH {name}n\nFILE a\nEND\n") == "ERR bad"
    expect publish_paths(["{path}p"]) == "ERR bad"
    expect publish_paths(["é".repeat(128)]) == "ERR bad"
    expect publish_paths(["a\u{7f}b"]) == "ERR bad"
  })
}

test "the marketplace sets a buyer's details" {
  with_server(() => {
    expect manage("DETAILS ann aurora\n{field("license", "Ann\nEND\n")}END\n") == "OK"
    expect manage("DETAILS ann aurora\r\nFIELD color 0\r\n\r\nEND\r\n") == "OK"
  })
}

test "details that are malformed or too large are rejected" {
  with_server(() => {
    many_fields = List.filled_by(257, i => field("f{i}", "")).join("")
    for (lines, reason) in [
      ("FIELD a 1\nxy\n", "bad"),
      ("FIELD a -1\n", "bad"),
      ("FIELD a/b 1\nx\n", "bad"),
      ("FIELD a 99999999999999999999\n", "bad"),
      ("FIELD a 1\nx\nFIELD a 1\ny\n", "duplicate"),
      ("FIELD a 1\nx\nFIELD b 1048576\n", "large"),
      (many_fields[..], "large"),
    ] {
      expect manage("DETAILS ann aurora\n{lines}END\n") == "ERR {reason}"
    }
  })
}

test "only the marketplace may give commands" {
  with_server(() => {
    expect manage("") == ""
    command = each(
      "PUBLISH aurora\nFILE a\nEND\n",
      "DETAILS ann aurora\nEND\n",
      "BEGIN ann aurora\n",
      "CANCEL x\n",
      "REVOKE ann aurora\n",
      "WITHDRAW aurora 1\n",
      "PRUNE aurora\n",
    )
    expect send("stranger", command) == "ERR denied\n"
    expect send("guesser", "AUTH not-the-right-token\n{command}") == "ERR denied\n"
  })
}

// What Bob is told about his own download, and when he tries these ids and Ann's name.
fn replies_to_bob(own_id: Str, guesses: [Text]) -> List<Text> {
  var requests: List<Text> = ["BEGIN ann aurora", "DETAILS ann aurora\nEND", "STAT ann"]
  for id in [copy own_id] + guesses {
    requests.append(["STAT {id}", "GET {id} 0 100", "CRC {id} 0 100", "CRC {id} 0 9999"])
  }

  requests.map(request => {
    reply = send("bob", "{request}\n")
    scenarios.close("bob")
    reply
  })
}

test "no reply shows Bob that Ann has a download, or that he has nearly guessed its id" {
  with_server(() => {
    expect publish("one") == "OK 1"
    expect set_details("bob", "Licensed to Bob", "red") == "OK"
    bobs = begin("bob", full_copy("one", "Licensed to Bob", "red"))
    before = replies_to_bob(bobs, List.filled(4, "x"))

    expect set_details("ann", "Licensed to Ann", "red") == "OK"
    expected = full_copy("one", "Licensed to Ann", "red")
    id = begin("ann", expected)
    check_range("ann", id, expected, 0, expected.size)
    last_digit = if id.ends_with("0") { "1" } else { "0" }
    guesses: List<Text> = ["{id[..31]}{last_digit}", id[..31], id[1..], "{id}0"]
    expect replies_to_bob(bobs, guesses) == before
  })
}

test "one connection's token doesn't let another give commands" {
  with_server(() => {
    expect send("shop", "AUTH {token}\n") == "OK\n"
    expect send("stranger", "DETAILS ann aurora\nEND\n") == "ERR denied\n"
    for i, guess in ["", "shop", "shop:{token}", token[1..], "{token}x"] {
      expect send("guesser-{i}", "AUTH {guess}\n") == "ERR denied\n"
    }
  })
}

test "an error closes the connection, and the lines after it aren't run" {
  with_server(() => {
    reply = write_bytes("stranger", "HELLO\nAUTH {token}\n", 1s)
    expect reply.bytes() == "ERR bad\n"
    expect reply.is_closed()
    expect send("talker", "A".repeat(2_000)) == "ERR large\n"
  })
}

test "a shutdown doesn't wait for an idle client" {
  with_server(() => {
    expect send("shop", "AUTH {token}\n") == "OK\n"
    since = checkpoint()
    send_sigterm()
    expect since.exit_codes() == [0]
    expect checkpoint().at - since.at < 1000
  })
}

// ## Ending downloads and removing editions

// Publishes an edition that has the license and its own number, and checks that it gets that
// number.
fn publish_numbered(bundle: Str, number: Int) {
  files = "FILE LICENSE\nINSERT license\nFILE v\n{data("{number}")}"
  expect manage("PUBLISH {bundle}\n{files}END\n") == "OK {number}"
}

fn buy(buyer: Str, bundle: Str, license: Str) {
  expect manage("DETAILS {buyer} {bundle}\n{field("license", license)}END\n") == "OK"
}

// A download's id, and the copy that it should give.
type Begun { id: Text, bytes: List<u8> }

// Begins a download, and checks that it's announced as a copy of this edition with this license.
fn begin_numbered(buyer: Str, bundle: Str, number: Int, license: Str) -> Begun {
  bytes = plain.zip_of([("LICENSE", copy license.bytes), ("v", concat(["{number}"]))])
  reply = manage("BEGIN {buyer} {bundle}\n")
  id = reply.words().get(1) else panic("the reply has no id")
  expect reply == "OK {id} {size_and_crc(bytes)}"
  Begun { id, bytes }
}

fn Begun.check_whole(self, connection: Str = "buyer") {
  check_range(connection, @id, @bytes, 0, @bytes.size)
}

// Checks that the id is treated like one that never existed, even if the range is wrong too.
fn Begun.check_ended(self) {
  for request in ["STAT {@id}", "GET {@id} 0 1", "CRC {@id} 0 0", "GET {@id} 0 {@bytes.size + 1}"] {
    expect send("latecomer", "{request}\n") == "ERR missing\n"
    scenarios.close("latecomer")
  }

  expect manage("CANCEL {@id}\n") == "ERR missing"
}

// Publishes edition 1 of `t`, which Ann and Bob both buy with the license Pro.
fn sell_first_edition() {
  publish_numbered("t", 1)
  for buyer in ["ann", "bob"] { buy(buyer, "t", "Pro") }
}

test "CANCEL ends one download, even on a connection that was using it, and the purchase stays" {
  with_server(() => {
    sell_first_edition()
    (a, b) = (begin_numbered("ann", "t", 1, "Pro"), begin_numbered("bob", "t", 1, "Pro"))
    expect size_and_crc(a.bytes) == "194 3e835342"
    expect send("stranger", "CANCEL {a.id}\n") == "ERR denied\n"
    a.check_whole("ann")

    expect manage("CANCEL {a.id}\n") == "OK"
    expect send("ann", "GET {a.id} 0 1\n") == "ERR missing\n"
    a.check_ended()
    b.check_whole()

    c = begin_numbered("ann", "t", 1, "Pro")
    expect c.id != a.id
    c.check_whole()
    a.check_ended()
  })
}

test "REVOKE ends every download of one purchase, and they stay ended if it's bought again" {
  with_server(() => {
    sell_first_edition()
    (a, b) = (begin_numbered("ann", "t", 1, "Pro"), begin_numbered("bob", "t", 1, "Pro"))
    expect manage("CANCEL {a.id}\n") == "OK"
    c = begin_numbered("ann", "t", 1, "Pro")
    buy("ann", "t", "Team")
    d = begin_numbered("ann", "t", 1, "Team")
    expect size_and_crc(d.bytes) == "195 a17caa73"
    publish_numbered("u", 1)
    buy("ann", "u", "Pro")
    other = begin_numbered("ann", "u", 1, "Pro")

    expect manage("REVOKE ann t\n") == "OK 2"
    for ended in [c, d] { ended.check_ended() }
    for command in ["BEGIN", "REVOKE"] { expect manage("{command} ann t\n") == "ERR missing" }
    for kept in [b, other] { kept.check_whole() }

    buy("ann", "t", "Team")
    again = begin_numbered("ann", "t", 1, "Team")
    scenarios.kill()
    start([])
    again.check_whole("ann")
    for ended in [a, c, d] { ended.check_ended() }
  })
}

// Ann has begun edition 1 of `t`, and she and Bob have both begun edition 3. Returns them in order.
fn sell_three_editions() -> (Begun, Begun, Begun) {
  sell_first_edition()
  first = begin_numbered("ann", "t", 1, "Pro")
  for number in [2, 3] { publish_numbered("t", number) }
  (first, begin_numbered("ann", "t", 3, "Pro"), begin_numbered("bob", "t", 3, "Pro"))
}

test "WITHDRAW ends an edition's downloads and rolls the bundle back, but its number is spent" {
  with_server(() => {
    (first, anns, bobs) = sell_three_editions()
    for words in ["t x", "t -1", "t", "t 3 3"] { expect manage("WITHDRAW {words}\n") == "ERR bad" }
    for words in ["t 0", "t 4", "u 1"] { expect manage("WITHDRAW {words}\n") == "ERR missing" }
    anns.check_whole()

    expect manage("WITHDRAW t 3\n") == "OK 2"
    expect pack_count() == 2
    for ended in [anns, bobs] { ended.check_ended() }
    first.check_whole()
    rolled_back = begin_numbered("bob", "t", 2, "Pro")
    expect size_and_crc(rolled_back.bytes) == "194 e4b26f81"

    send_sigterm()
    start([])
    publish_numbered("t", 4)
    for ended in [anns, bobs] { ended.check_ended() }
  })
}

test "PRUNE keeps the latest edition and those in use, and numbers go on after all are removed" {
  with_server(() => {
    (first, _, _) = sell_three_editions()
    expect manage("WITHDRAW t 3\n") == "OK 2"
    bobs = begin_numbered("bob", "t", 2, "Pro")
    publish_numbered("t", 4)

    expect manage("PRUNE t\n") == "OK 0"
    expect manage("CANCEL {bobs.id}\n") == "OK"
    expect manage("PRUNE t\n") == "OK 1"
    expect pack_count() == 2
    first.check_whole()
    expect manage("WITHDRAW t 2\n") == "ERR missing"
    expect manage("WITHDRAW t 4\n") == "OK 0"
    expect manage("WITHDRAW t 1\n") == "OK 1"
    expect pack_count() == 0
    for command in ["BEGIN ann t", "PRUNE t", "PRUNE u"] {
      expect manage("{command}\n") == "ERR missing"
    }

    send_sigterm()
    start([])
    publish_numbered("t", 5)
    expect size_and_crc(begin_numbered("ann", "t", 5, "Pro").bytes) == "194 c24e0407"
  })
}

// Publishes editions 1 and 2 of `t`, and returns the paths of their packs.
fn publish_two_editions() -> (Text, Text) {
  publish_numbered("t", 1)
  [first] = pack_paths() else panic("there isn't one pack")
  publish_numbered("t", 2)
  [second] = pack_paths().filter(path => path != first) else panic("there isn't a second pack")
  (first, second)
}

test "the next start deletes a withdrawn edition's pack after a crash, and keeps any other" {
  with_server(() => {
    (first, second) = publish_two_editions()
    expect send("editor", "AUTH {token}\n") == "OK\n"

    // The change is written, and the server is killed while it waits for the sync.
    scenarios.set_disk_fault(:slow(5s))
    expect write_bytes("editor", "WITHDRAW t 1\n", 1s).bytes().is_empty()
    scenarios.kill()
    scenarios.set_disk_fault(:ok)
    expect pack_paths().has(first)

    foreign: Text = "data/packs/{"0123456789abcdef".repeat(2)}"
    scenarios.write_file(foreign, "from another data folder")
    start([])
    expect Set.of(pack_paths()) == Set.of([second, foreign])
    expect manage("WITHDRAW t 1\n") == "ERR missing"
  })
}

test "an edition is removed even if its pack can't be deleted, and each start tries again" {
  with_server(() => {
    (first, second) = publish_two_editions()
    scenarios.remove_file(first)
    scenarios.write_file("{first}/obstacle", "")
    expect manage("WITHDRAW t 1\n") == "OK 0"
    scenarios.kill()
    start([])
    expect manage("WITHDRAW t 1\n") == "ERR missing"

    scenarios.kill()
    scenarios.remove_file("{first}/obstacle")
    start([])
    power_loss()
    expect pack_paths() == [second]
  })
}

test "a server whose memory is too full for new sales still takes all four commands" {
  with_server(() => {
    (first, _, bobs) = sell_three_editions()
    runtime.simulate_memory_shortage(true)
    expect manage("DETAILS cy t\n{field("license", "Pro")}END\n") == "ERR down"

    since = checkpoint()
    expect manage("PRUNE t\n") == "OK 1"
    expect manage("CANCEL {bobs.id}\n") == "OK"
    expect manage("WITHDRAW t 3\n") == "OK 1"
    first.check_whole()
    expect manage("REVOKE ann t\n") == "OK 1"
    expect pack_count() == 1 and not since.was_logged("can't clear")
  })
}

fn Begun.is_served(self) -> Bool { manage("STAT {@id}\n") != "ERR missing" }

test "whatever fails, a command ends all of its downloads or none, and what was confirmed is kept" {
  set_time_limit(120s)
  with_server(() => {
    (first, anns, bobs) = sell_three_editions()
    (command, confirmation, ended, packs_left) = each(
      ("CANCEL {anns.id}", "OK", [false, true, false], 3),
      ("REVOKE ann t", "OK 2", [true, true, false], 3),
      ("WITHDRAW t 3", "OK 2", [false, true, true], 2),
    )
    reply = simulate(() => manage("{command}\n"))

    power_loss()
    start([])
    took_effect = not anns.is_served()
    expect took_effect or reply != confirmation
    expect pack_count() == if took_effect { packs_left } else { 3 }
    for i, begun in [first, anns, bobs] {
      if took_effect and ended[i] { begun.check_ended() } else { begun.check_whole() }
    }
  })
}

test "whatever fails, PRUNE removes all of the unused editions or none" {
  with_server(() => {
    (first, _, _) = sell_three_editions()
    for number in [4, 5] { publish_numbered("t", number) }
    reply = simulate(() => manage("PRUNE t\n"))

    power_loss()
    start([])
    took_effect = pack_count() == 3
    expect took_effect or (pack_count() == 5 and reply != "OK 2")
    expect manage("PRUNE t\n") == if took_effect { "OK 0" } else { "OK 2" }
    first.check_whole()
  })
}

test "whatever fails, a download stays ended once either of two CANCELs at once has said so" {
  with_server(() => {
    sell_first_edition()
    begun = begin_numbered("ann", "t", 1, "Pro")
    replies = simulate(() => tasks.map_index(2, i => manage("CANCEL {begun.id}\n", "shop-{i}")))

    power_loss()
    start([])
    expect replies.count(reply => reply == "OK") <= 1
    if replies.has("OK") or replies.has("ERR missing") { begun.check_ended() }
  })
}

test "a BEGIN that overlaps with REVOKE or WITHDRAW is either ended and counted, or refused" {
  with_server(() => {
    sell_first_edition()
    command = each("REVOKE ann t\n", "WITHDRAW t 1\n")
    (begun, ended) = simulate(
      only: [],
      () => tasks.all(() => manage("BEGIN ann t\n"), () => manage(command, "editor")),
    )

    if begun.words().list() is ["OK", id, _, _] {
      expect ended == "OK 1" and manage("STAT {id}\n") == "ERR missing"
    } else {
      expect (begun, ended) == ("ERR missing", "OK 0")
    }
  })
}

test "commands that overlap count each download once, and a download that's left is served" {
  with_server(() => {
    (first, anns, bobs) = sell_three_editions()
    commands: List<Text> = ["REVOKE bob t", "WITHDRAW t 3", "PRUNE t", "GET {first.id} 0 0"]
    [revoked, withdrawn, pruned, got] = simulate(
      only: [],
      () => tasks.map_index(4, i => manage("{commands[i]}\n", "shop-{i}")),
    ) else panic("there aren't four replies")

    expect "{revoked}, {withdrawn}" is "OK 1, OK 1" | "OK 0, OK 2"
    expect (pruned[..], pack_count()) is ("OK 1", 1) | ("OK 0", 2)
    expect got == "OK 0 00000000"
    first.check_whole()
    for ended in [anns, bobs] { ended.check_ended() }
  })
}

test "a restored store undoes later endings, but can't bring back a pack" {
  with_server(() => {
    (first, anns, _) = sell_three_editions()
    backup = swap_store(Map())
    _ = swap_store(backup)
    expect manage("CANCEL {first.id}\n") == "OK" and manage("WITHDRAW t 3\n") == "OK 2"

    _ = swap_store(backup)
    first.check_whole()
    expect send("ann", "GET {anns.id} 0 1\n") == "ERR down\n"
    expect manage("WITHDRAW t 3\n") == "OK 2"
  })
}

fn is_in_data_folder(text: Str) -> Bool {
  scenarios.main_host().edit_disk(disk => disk.files.any((_, bytes) => bytes.contains(text)))
}

test "a revoked buyer's details leave the data folder within a day" {
  with_server(() => {
    publish_numbered("t", 1)
    for license in ["Ann of Elm Street", "Ann of Oak Street"] {
      buy("ann", "t", license)
      _ = begin_numbered("ann", "t", 1, license)
    }

    expect is_in_data_folder("Ann of")
    expect manage("REVOKE ann t\n") == "OK 2"
    restarts = each(false, true)
    for _ in 0..4 {
      wait(6h, jumps: 10)
      if restarts {
        scenarios.kill()
        start([])
      }
    }

    expect not is_in_data_folder("Ann of")
  })
}

// A GET of a whole copy, whose reader has paused.
type Transfer { buyer: Text, id: Text, whole_reply: List<u8>, received: List<u8> }

fn pause_transfer(buyer: Str, expected: [u8]) -> Transfer {
  id = begin(buyer, expected)
  received = write_bytes(buyer, "GET {id} 0 {expected.size}\n", 0s).bytes()
  Transfer { buyer, id, whole_reply: concat(["OK {size_and_crc(expected)}\n", expected]), received }
}

// Ann and Bob each start on a copy that's over a megabyte.
fn pause_transfers() -> (Transfer, Transfer) {
  notes = List.filled_by(220_000, i => "{i}").join("")
  expect publish(notes) == "OK 1"
  for buyer in ["ann", "bob"] { expect set_details(buyer, "Pro", "red") == "OK" }
  expected = full_copy(notes, "Pro", "red")
  (pause_transfer("ann", expected), pause_transfer("bob", expected))
}

fn Transfer.check_finishes(self) {
  expect @received + write_bytes(@buyer, "", 10s).bytes() == @whole_reply
}

fn Transfer.check_cut_short(self) {
  rest = write_bytes(@buyer, "", 10s)
  expect rest.is_closed() and rest.bytes().size <= 256 << 10
  expect @whole_reply.starts_with(@received + rest.bytes())
}

test "a transfer is cut short when its download ends, and the command doesn't wait for it" {
  with_server(() => {
    (ann, bob) = pause_transfers()
    (command, reply) = each(("CANCEL {ann.id}", "OK"), ("REVOKE ann aurora", "OK 1"))
    expect manage("{command}\n") == reply
    ann.check_cut_short()
    bob.check_finishes()
  })
}

test "every transfer of an edition is cut short when it's withdrawn" {
  with_server(() => {
    (ann, bob) = pause_transfers()
    expect manage("WITHDRAW aurora 1\n") == "OK 2"
    for transfer in [ann, bob] { transfer.check_cut_short() }
  })
}

// ## Scripts

// Begins Ann's download of `s`, and checks its size and CRC, and that it's a copy of these files.
fn begin_with_files(files: [(Text, List<u8>)], totals: Str) -> Begun {
  reply = manage("BEGIN ann s\n")
  id = reply.words().get(1) else panic("the reply has no id")
  expect reply == "OK {id} {totals}"
  expect send("ann", "STAT {id}\n") == "OK {totals}\n"
  begun = Begun { id, bytes: plain.zip_of(files) }
  begun.check_whole("ann")
  scenarios.close("ann")
  begun
}

fn installer_for(license: Str) -> List<(Text, List<u8>)> {
  [("LICENSE", copy license.bytes), ("install.sh", concat(["#!/bin/sh\necho {license}\n"]))]
}

test "a script is executable in every range and checksum, and still is after a restart" {
  with_server(() => {
    script = "FILE install.sh\n{data("#!/bin/sh\necho ")}INSERT license\n{data("\n")}"
    expect manage("PUBLISH s\nFILE LICENSE\nINSERT license\n{script}END\n") == "OK 1"
    buy("ann", "s", "Pro")
    a = begin_with_files(installer_for("Pro"), "230 f95bc907")

    expect a.bytes[192] == 0xed
    for (from, size, sum) in [(0, 192, "407a7354"), (192, 1, "0cb97148"), (193, 37, "d6a43390")] {
      expect send("buyer", "CRC {a.id} {from} {size}\n") == "OK {size} {sum}\n"
      check_range("buyer", a.id, a.bytes, from, from + size)
    }

    scenarios.kill()
    start([])
    expect begin_with_files(installer_for("Pro"), "230 f95bc907").id == a.id
    buy("ann", "s", "Team")
    expect begin_with_files(installer_for("Team"), "232 3519ae19").id != a.id
  })
}

// Publishes `s`, each of whose files has these contents, and checks Ann's copy.
fn check_copy_of(paths: [Text], contents: Str, totals: Str) {
  files = paths.map(path => "FILE {path}\n{data(contents)}").join("")
  expect manage("PUBLISH s\n{files}END\n") == "OK 1"
  buy("ann", "s", "Pro")
  _ = begin_with_files(paths.map(path => (copy path, copy contents.bytes)), totals)
}

test "a file is a script if its name ends in .sh, or it's directly inside a folder named bin" {
  paths: List<Text> = [
    "a.sh", ".sh", "tools/set up.sh", "bin/build", "bin/notes.txt", "vendor/bin/lint",
  ]
  with_server(() => check_copy_of(paths, "", "596 9b4dd161"))
}

test "no other file is a script, even if it begins with #!" {
  paths: List<Text> = [
    "RUN.SH", "a.sh.txt", "crash", "old.sh/readme", "sbin/x", "bin/lib/x", "tools/bin",
    "vendor/Bin/x",
  ]
  with_server(() => check_copy_of(paths, "#!/bin/sh", "838 cd7dcdc4"))
}

// ## The server beside a model that stores every copy in full

type Buyer = ann | bob
type Bundle = aurora | aurora_pro  // One name begins with the other, so their keys are neighbors.
type License = mit | gpl | custom  // The first two are equally long.

type Action =
  | publish(Bundle)
  | set_details(Buyer, Bundle, License)
  | begin(Buyer, Bundle)
  | cancel(which: u8)
  | revoke(Buyer, Bundle)
  | withdraw(Bundle, which: u8)
  | prune(Bundle)
  | restart

type Actions = List<Action> where it.size <= 20

type StoredCopy {
  buyer: Buyer,
  bundle: Bundle,
  number: Int,
  bytes: List<u8>,
  has_ended: Bool = false,
}

type Model {
  last_numbers: Map<Bundle, Int> = Map(),
  editions: List<(Bundle, Int)> = [],
  licenses: Map<(Buyer, Bundle), License> = Map(),
  latest_ids: Map<(Buyer, Bundle), Text> = Map(),
  copies: Map<Text, StoredCopy> = Map(),
}

fn Model.latest_number(self, bundle: Bundle) -> Int? {
  @editions.filter(edition => edition.0 == bundle).map(edition => edition.1).max()
}

// Ends the downloads that are chosen, and returns how many hadn't ended already.
fn Model.end(edit self, is_chosen: fn(Text, StoredCopy) -> Bool) -> Int {
  ids = @copies.filter_map((id, stored) => if not stored.has_ended and is_chosen(id, stored) {
    some(copy id)
  } else {
    none
  })

  for id in ids { @copies[id].has_ended = true }
  ids.size
}

// Has the server take the action too, and checks its reply.
fn Model.act(edit self, action: Action) {
  match action {
    :publish(bundle) => {
      number = (@last_numbers.get(bundle) else 0) + 1
      @last_numbers[bundle] = number
      @editions.push((bundle, number))
      parts = "{data("{bundle} {number} for ")}INSERT license\n"
      expect manage("PUBLISH {bundle}\nFILE a\n{parts}END\n") == "OK {number}"
    }
    :set_details(buyer, bundle, license) => {
      @licenses[(buyer, bundle)] = license
      expect manage("DETAILS {buyer} {bundle}\n{field("license", license.name)}END\n") == "OK"
    }
    :begin(buyer, bundle) => @begin(buyer, bundle)
    :cancel(which) => {
      id = @copies.keys()[Int(which) % @copies.size]
      count = @end((other, _) => other == id)
      expect manage("CANCEL {id}\n") == if count == 1 { "OK" } else { "ERR missing" }
    }
    :revoke(buyer, bundle) => {
      was_bought = @licenses.swap_remove((buyer, bundle)) is not none
      count = @end((_, stored) => stored.buyer == buyer and stored.bundle == bundle)
      expect manage("REVOKE {buyer} {bundle}\n") == count_or_missing(was_bought, count)
    }
    :withdraw(bundle, which) => {
      number = Int(which) % ((@last_numbers.get(bundle) else 0) + 2)
      was_there = @editions.has((bundle, number))
      @editions.retain(edition => edition != (bundle, number))
      count = @end((_, stored) => stored.bundle == bundle and stored.number == number)
      expect manage("WITHDRAW {bundle} {number}\n") == count_or_missing(was_there, count)
    }
    :prune(bundle) => @prune(bundle)
    :restart => {
      power_loss()
      start([])
    }
  }

  expect pack_count() == @editions.size
}

fn count_or_missing(was_there: Bool, count: Int) -> Text {
  if was_there { "OK {count}" } else { "ERR missing" }
}

fn Model.prune(edit self, bundle: Bundle) {
  latest = @latest_number(bundle)
  unused = @editions.filter(edition => {
    edition.0 == bundle
      and edition.1 != latest
      and not @copies.any(
        (_, stored) => not stored.has_ended and (stored.bundle, stored.number) == edition
      )
  })

  @editions.retain(edition => not unused.has(edition))
  expect manage("PRUNE {bundle}\n") == count_or_missing(latest is not none, unused.size)
}

fn Model.begin(edit self, buyer: Buyer, bundle: Bundle) {
  reply = manage("BEGIN {buyer} {bundle}\n")
  (some(number), some(license)) = (@latest_number(bundle), @licenses.get((buyer, bundle))) else {
    expect reply == "ERR missing"
    return
  }

  expected = plain.zip_of([("a", concat(["{bundle} {number} for {license}"]))])
  id = reply.words().get(1) else panic("the reply has no id")
  expect reply == "OK {id} {size_and_crc(expected)}"
  if @latest_ids.get((buyer, bundle)) is some(latest)
      and not @copies[latest].has_ended
      and @copies[latest].bytes == expected {
    expect id == latest
  } else {
    expect not @copies.has(id)
  }

  @latest_ids[(buyer, bundle)] = id
  @copies[id] = StoredCopy { buyer, bundle, number, bytes: expected }
}

fn Model.begin_all(edit self) {
  for buyer in Buyer.all {
    for bundle in Bundle.all { @begin(buyer, bundle) }
  }
}

test "buyers of several bundles each get their own copy, until it's ended" (
  actions: Actions,
  cut: u8,
) {
  with_server(() => {
    // Few random lists would get as far as a download, so two have begun already.
    var model = Model {}
    model.act(:publish(:aurora))
    model.act(:set_details(:ann, :aurora, :mit))
    model.act(:set_details(:bob, :aurora, :gpl))
    model.act(:set_details(:ann, :aurora_pro, :custom))
    model.begin_all()
    for action in actions { model.act(action) }
    model.begin_all()

    for id, stored in model.copies {
      expected = stored.bytes
      if stored.has_ended {
        Begun { id, bytes: expected }.check_ended()
        continue
      }

      at = Int(cut) % expected.size
      expect send("buyer", "STAT {id}\n") == "OK {size_and_crc(expected)}\n"
      check_range("buyer", id, expected, at, expected.size)
      check_range("buyer", id, expected, 0, at)
    }
  })
}
