// These tests run the real main on a simulated network, disk and clock.
import crc
import runtime
import tasks
import server/scenarios { checkpoint, power_loss, send_sigterm, start, wait, write_bytes }
import ./plain

with scenarios

const token = "a-token-for-the-tests"

fn with_server(scenario: fn()) {
  scenarios.run(main, settings: ["--listen", "127.0.0.1:8090", "TOKENS=shop:{token}"], scenario)
}

// Sends bytes on the named connection, and returns what arrives.
fn send(connection: Str, bytes: [u8]) -> Text {
  write_bytes(connection, bytes, 10s).bytes().utf8_lossy()
}

// Sends a command on a new connection that has the marketplace's token, and returns the reply.
fn manage(command: [u8], connection: Str = "shop") -> Text {
  request = concat(["AUTH {token}\n", command])
  reply = scenarios.write_bytes_until(connection, request, 10s, so_far => so_far.bytes() != "OK\n")
  scenarios.close(connection)
  reply.bytes().utf8_lossy().trim_prefix("OK\n").trim_end()
}

fn field(name: Str, value: Str) -> Text { "FIELD {name} {value.size}\n{value}\n" }

fn data(bytes: Str) -> Text { "DATA {bytes.size}\n{bytes}\n" }

// Publishes a small bundle, which has the license in two files and an option in one.
fn publish_aurora(notes: Str) -> Text {
  manage(concat([
    "PUBLISH aurora\n",
    "FILE LICENSE\nINSERT license\n",
    "FILE notes.txt\n{data(notes)}",
    "FILE css/site.css\n{data("/* ")}INSERT license\n{data(" */ color: ")}INSERT color\n{data(";")}",
    "END\n",
  ]))
}

// The copy that a buyer should get of that bundle.
fn aurora_copy(notes: Str, license: Str, color: Str) -> List<u8> {
  plain.zip_of([
    ("LICENSE", copy license.bytes),
    ("notes.txt", copy notes.bytes),
    ("css/site.css", concat(["/* {license} */ color: {color};"])),
  ])
}

// Publishes an edition that has the license and its own number, and checks that it gets that
// number.
fn publish_numbered(bundle: Str, number: Int) {
  files = "FILE LICENSE\nINSERT license\nFILE v\n{data("{number}")}"
  expect manage("PUBLISH {bundle}\n{files}END\n") == "OK {number}"
}

// The copy that a buyer should get of such an edition.
fn numbered_copy(number: Int, license: Str) -> List<u8> {
  plain.zip_of([("LICENSE", copy license.bytes), ("v", concat(["{number}"]))])
}

fn set_details(
  buyer: Str,
  bundle: Str,
  license: Str,
  color: Str? = none,
  connection: Str = "shop",
) -> Text {
  option = if color is some(value) { field("color", value) } else { "" }
  manage("DETAILS {buyer} {bundle}\n{field("license", license)}{option}END\n", connection)
}

fn size_and_crc(bytes: [u8]) -> Text { "{bytes.size} {crc.crc32(0, bytes).hex(8)}" }

// A download's id, and the copy that it should give.
data Begun { id: Text, bytes: List<u8> }

// Returns the id in a reply to BEGIN, unless that was refused.
fn id_in(reply: Str) -> Text? {
  ["OK", id, _, _] = reply.words().list() else return none
  id
}

// Whether a reply to BEGIN has this copy's size and CRC.
fn announces(reply: Str, bytes: [u8]) -> Bool {
  id_in(reply) is some(id) and reply == "OK {id} {size_and_crc(bytes)}"
}

// Checks that a reply to BEGIN announces the expected copy.
fn begun_by(reply: Str, expected: [u8]) -> Begun {
  id = id_in(reply) else panic("the reply has no id")
  expect reply == "OK {id} {size_and_crc(expected)}"
  Begun { id, bytes: expected }
}

fn begin(buyer: Str, bundle: Str, expected: [u8]) -> Begun {
  begun_by(manage("BEGIN {buyer} {bundle}\n"), expected)
}

fn Begun.check_stat(self, connection: Str) {
  expect send(connection, "STAT {@id}\n") == "OK {size_and_crc(@bytes)}\n"
}

// Fetches a range, and checks that its checksum and its bytes are those of the expected copy.
fn Begun.check_range(self, connection: Str, from: Int, to: Int) {
  header = "OK {size_and_crc(@bytes[from..to])}\n"
  reply = write_bytes(connection, "GET {@id} {from} {to - from}\n", 10s).bytes()
  expect reply == concat([header, @bytes[from..to]])
  expect send(connection, "CRC {@id} {from} {to - from}\n") == header
}

fn Begun.check_whole(self, connection: Str = "buyer") { @check_range(connection, 0, @bytes.size) }

// Checks that the id is treated like one that never existed, even if the range is wrong too.
fn Begun.check_ended(self) {
  for request in ["STAT {@id}", "GET {@id} 0 1", "CRC {@id} 0 0", "GET {@id} 0 {@bytes.size + 1}"] {
    expect send("latecomer", "{request}\n") == "ERR missing\n"
    scenarios.close("latecomer")
  }

  expect manage("CANCEL {@id}\n") == "ERR missing"
}

// Publishes `aurora`, and begins Ann's download of it.
fn begin_for_ann(notes: Str = "one") -> Begun {
  expect publish_aurora(notes) == "OK 1"
  expect set_details("ann", "aurora", "Licensed to Ann", "red") == "OK"
  begin("ann", "aurora", aurora_copy(notes, "Licensed to Ann", "red"))
}

test "ranges of any length join into the copy that's built in full" {
  with_server(() => {
    ann = begin_for_ann()
    ann.check_stat("ann")
    step = each(3, 50, 1_000)
    for from in 0..ann.bytes.size by step {
      ann.check_range("ann", from, min(from + step, ann.bytes.size))
    }

    ann.check_range("ann", 0, 0)
    ann.check_range("ann", ann.bytes.size, ann.bytes.size)
  })
}

test "a range can span several blocks and windows" {
  with_server(() => {
    ann = begin_for_ann(List.filled_by(60_000, i => "{i}").join(""))
    ann.check_whole("ann")
    ann.check_range("ann", 65_000, 200_001)
  })
}

test "a range can span several stretches, and a file can too" {
  with_server(() => {
    // The files before and after the long one take two stretches each, and it takes three.
    var lines = "", files = List<(Text, List<u8>)>()
    for i in 0..201 {
      repeats = if i == 100 { 300 } else { 1 }
      lines.add("FILE {i}\n" + "{data("{i} for ")}INSERT license\n".repeat(repeats))
      files.push(("{i}", concat(["{i} for Ann".repeat(repeats)])))
    }

    expect manage("PUBLISH aurora\n{lines}END\n") == "OK 1"
    expect set_details("ann", "aurora", "Ann", "red") == "OK"
    ann = begin("ann", "aurora", plain.zip_of(files))
    ann.check_whole("ann")
    for from in 0..ann.bytes.size by 997 {
      ann.check_range("ann", from, min(from + 2_000, ann.bytes.size))
    }
  })
}

test "a query needs a download's id, and a range inside it" {
  with_server(() => {
    ann = begin_for_ann()
    for i, (request, reason) in [
      ("STAT {"0".repeat(32)}", "missing"),
      ("GET {ann.id[..31]} 0 1", "missing"),
      ("GET {ann.id} 0 {ann.bytes.size + 1}", "range"),
      ("GET {ann.id} {ann.bytes.size} 1", "range"),
      ("GET {ann.id} {ann.bytes.size + 1} 0", "range"),
      ("GET {ann.id} {1 << 56} {1 << 56}", "range"),
      ("GET {ann.id} 0 {Int.max_value()}", "bad"),
      ("CRC {ann.id[..31]} 0 1", "missing"),
      ("CRC {ann.id} 1 {ann.bytes.size}", "range"),
      ("GET {ann.id} -1 1", "bad"),
      ("GET {ann.id} 0", "bad"),
    ] {
      expect send("client-{i}", "{request}\n") == "ERR {reason}\n"
    }
  })
}

test "a download resumes days later, after new details, a new edition and a power failure" {
  with_server(() => {
    ann = begin_for_ann()
    ann.check_range("monday", 0, 40)
    expect set_details("ann", "aurora", "Licensed to Ann's company", "green") == "OK"
    expect publish_aurora("the second edition") == "OK 2"
    changed = aurora_copy("the second edition", "Licensed to Ann's company", "green")
    newer = begin("ann", "aurora", changed)

    power_loss()
    scenarios.move_clock(scenarios.day * 4)
    start([])
    ann.check_range("friday", 40, ann.bytes.size)
    newer.check_whole("friday")
  })
}

test "parallel ranges stay consistent while the details change" {
  with_server(() => {
    ann = begin_for_ann()
    edges = [0, 45, 200, ann.bytes.size]
    simulate(only: [], () => {
      _ = tasks.map_index(4, i => {
        if i == 3 {
          expect set_details("ann", "aurora", "Another license", "blue") == "OK"
        } else {
          ann.check_range("part-{i}", edges[i], edges[i + 1])
        }
      })
    })
  })
}

test "a download that begins while the details change has all of the old or all of the new" {
  with_server(() => {
    before = begin_for_ann().bytes
    after = aurora_copy("one", "Another license", "blue")
    (_, reply) = simulate(
      only: [],
      () => tasks.all(
        () => set_details("ann", "aurora", "Another license", "blue", connection: "editor"),
        () => manage("BEGIN ann aurora\n"),
      ),
    )

    begun_by(reply, if announces(reply, before) { before } else { after }).check_whole("ann")
  })
}

test "a transfer that's under way isn't altered by new details, a new edition or other buyers" {
  with_server(() => {
    ann = begin_for_ann(List.filled_by(60_000, i => "{i}").join(""))

    // She reads nothing yet, so the server has to wait partway through her copy.
    var received = write_bytes("ann", "GET {ann.id} 0 {ann.bytes.size}\n", 0s).bytes()
    expect received.size < ann.bytes.size / 2
    expect publish_aurora("two") == "OK 2"
    for buyer in ["ann", "bob"] {
      expect set_details(buyer, "aurora", "For {buyer}", "blue") == "OK"
      other = aurora_copy("two", "For {buyer}", "blue")
      begin(buyer, "aurora", other).check_whole("other")
    }

    received.extend(write_bytes("ann", "", 10s).bytes())
    expect received == concat(["OK {size_and_crc(ann.bytes)}\n", ann.bytes])
  })
}

// These run many times, each with a different fault inside `simulate`: a crash, a power loss, a
// full disk or a failed sync, at each write and sync in turn.
test "whatever fails, an edition is published whole or not at all, and older downloads go on" {
  with_server(() => {
    first = begin_for_ann()
    reply = simulate(() => publish_aurora("two"))

    second = aurora_copy("two", "Licensed to Ann", "red")
    begun = manage("BEGIN ann aurora\n")
    power_loss()
    start([])
    first.check_whole("ann")
    if reply == "OK 2" or begun != "OK {first.id} {size_and_crc(first.bytes)}" {
      begin("ann", "aurora", second).check_whole("ann")
    }
  })
}

test "whatever fails, details and a download that were confirmed are kept" {
  with_server(() => {
    before = begin_for_ann().bytes
    after = aurora_copy("one", "Another license", "blue")
    (saved, begun) = simulate(() => {
      (set_details("ann", "aurora", "Another license", "blue"), manage("BEGIN ann aurora\n"))
    })

    power_loss()
    start([])
    if saved == "OK" { _ = begin("ann", "aurora", after) }
    if id_in(begun) is some(id) {
      is_new = saved == "OK" or not announces(begun, before)
      Begun { id, bytes: if is_new { after } else { before } }.check_whole("ann")
    }
  })
}

// The files in the data folder, apart from the packs.
type StoreFiles = Map<Text, List<u8>>

fn is_in_store(path: Str) -> Bool {
  path.starts_with("data/") and not path.starts_with("data/packs/")
}

// Stops the server, and starts it with these files in place of its store. Returns those that it
// had.
fn swap_store(files: StoreFiles) -> StoreFiles {
  send_sigterm()
  taken = scenarios.main_host().edit_disk(disk => {
    var taken = copy disk.files
    taken.retain((path, _) => is_in_store(path))
    disk.files.retain((path, _) => not is_in_store(path))
    for path, bytes in files { disk.files[path] = bytes }
    taken
  })

  start([])
  taken
}

test "a download resumes once a mislaid store is back, even if an empty one was published to" {
  with_server(() => {
    ann = begin_for_ann()
    mislaid = swap_store(Map())
    expect publish_aurora("two") == "OK 1"
    send_sigterm()
    start([])

    _ = swap_store(mislaid)
    ann.check_whole("ann")
  })
}

// A store, and the downloads that were begun in it.
type Backup { files: StoreFiles = Map(), downloads: List<Begun> = [] }
type Upkeep = publish | back_up | restore(which: u8)
type Upkeeps = List<Upkeep> where it.size <= 6

test "whichever stores were used in between, each still serves its downloads" (steps: Upkeeps) {
  with_server(() => {
    var backups: List<Backup> = [Backup {}], downloads: List<Begun> = [begin_for_ann()]
    for i, step in steps {
      match step {
        :publish => {
          expect publish_aurora("edition {i}").starts_with("OK ")
          expect set_details("ann", "aurora", "MIT", "red") == "OK"
          expected = aurora_copy("edition {i}", "MIT", "red")
          downloads.push(begin("ann", "aurora", expected))
        }
        :back_up => {
          files = swap_store(Map())
          _ = swap_store(files)
          backups.push(Backup { files, downloads })
        }
        :restore(which) => {
          restored = backups[Int(which) % backups.size]
          backups.push(Backup { files: swap_store(restored.files), downloads })
          downloads = restored.downloads
        }
      }
    }

    backups.push(Backup { files: swap_store(Map()), downloads })
    for backup in backups {
      _ = swap_store(backup.files)
      for begun in backup.downloads {
        begun.check_whole("ann")
        scenarios.close("ann")
      }
    }
  })
}

fn pack_paths() -> List<Text> {
  scenarios.main_host()
    .edit_disk(disk => disk.files.keys().filter(path => path.starts_with("data/packs/")))
}

fn pack_count() -> Int { pack_paths().size }

test "an edition that there's no room to save gives its pack's room back" {
  with_server(() => {
    // The pack is one whole block, so it has all been written by the time the disk is full.
    upload = "AUTH {token}\nPUBLISH aurora\nFILE a\n{data("x".repeat(65_536))}"
    expect send("shop", upload) == "OK\n"
    scenarios.set_disk_fault(:full)
    expect send("shop", "END\n") == "ERR down\n"
    expect pack_count() == 0
  })
}

test "a pack that can't be synced is removed, whether or not it has been renamed" {
  with_server(() => {
    ann = begin_for_ann()
    before = pack_paths()
    expect send("shop", "AUTH {token}\nPUBLISH aurora\nFILE a\n{data("x")}") == "OK\n"

    // The pack is synced when it's finished and again before its rename, and the folder after that.
    scenarios.set_disk_fault(:error_after(each(0..3)))
    since = checkpoint()
    expect send("shop", "END\n") == "ERR down\n"
    expect since.was_logged("can't use a pack")
    expect pack_paths() == before
    ann.check_whole("ann")
  })
}

type Mishap =
  | malformed
  | too_large
  | clashing_paths
  | hang_up
  | silence
  | shutdown
  | crash
  | full_disk

test "however an upload comes to nothing, it leaves nothing on the disk" {
  with_server(() => {
    ann = begin_for_ann()
    upload = "AUTH {token}\nPUBLISH aurora\nFILE a\n{data("x".repeat(each(0, 9, 65_536)))}"
    expect send("shop", upload) == "OK\n"
    match each(Mishap.all) {
      :malformed => expect send("shop", "FILE ../b\n") == "ERR bad\n"
      :too_large => expect send("shop", "DATA 4000000001\n") == "ERR large\n"
      :clashing_paths => expect send("shop", "FILE a/b\nEND\n") == "ERR duplicate\n"
      :hang_up => scenarios.close("shop")
      :silence => wait(2m)
      :shutdown => {
        send_sigterm()
        start([])
      }
      :crash => {
        scenarios.kill()
        start([])
      }
      :full_disk => {
        scenarios.set_disk_fault(:full)
        expect send("shop", "END\n") == "ERR down\n"
      }
    }

    wait(1s)
    expect pack_count() == 1
    ann.check_whole("ann")
  })
}

test "an upload that's abandoned changes nothing" {
  with_server(() => {
    ann = begin_for_ann()
    expect manage("PUBLISH aurora\nFILE a\nDATA 9\nhalf") == ""
    wait(1s)
    expect begin("ann", "aurora", ann.bytes).id == ann.id
  })
}

test "BEGIN gives the same download until the details or the bundle change" {
  with_server(() => {
    expect publish_aurora("one") == "OK 1"
    for buyer in ["ann", "bob"] { expect set_details(buyer, "aurora", "MIT", "red") == "OK" }
    first = begin("ann", "aurora", aurora_copy("one", "MIT", "red")).id
    expect begin("bob", "aurora", aurora_copy("one", "MIT", "red")).id != first
    expect set_details("ann", "aurora", "MIT", "red") == "OK"
    expect begin("ann", "aurora", aurora_copy("one", "MIT", "red")).id == first

    expect set_details("ann", "aurora", "MIT", "green") == "OK"
    second = begin("ann", "aurora", aurora_copy("one", "MIT", "green")).id
    expect publish_aurora("two") == "OK 2"
    third = begin("ann", "aurora", aurora_copy("two", "MIT", "green")).id
    expect Set.of([first, second, third]).size == 3
  })
}

test "BEGIN needs a bundle, a purchase and every field" {
  with_server(() => {
    expect set_details("ann", "aurora", "MIT", "red") == "OK"
    expect manage("BEGIN ann aurora\n") == "ERR missing"
    expect publish_aurora("one") == "OK 1"
    expect manage("BEGIN bob aurora\n") == "ERR missing"

    // DETAILS replaces all of the fields, so this drops the color.
    expect set_details("ann", "aurora", "MIT") == "OK"
    expect manage("BEGIN ann aurora\n") == "ERR unfilled"
  })
}

test "each bundle's editions are numbered from 1" {
  with_server(() => {
    files = "FILE my theme/é.css\n{data("a\nEND\n")}INSERT color\nFILE empty\nEND\n"
    expect manage("PUBLISH aurora\n{files}") == "OK 1"
    expect manage("PUBLISH aurora-pro\n{files}") == "OK 1"
    expect manage("PUBLISH aurora\n{files}") == "OK 2"
  })
}

test "a bundle that's malformed, too large or unsafe to unpack is rejected" {
  with_server(() => {
    for path in ["", "/etc/passwd", "../a", "a/../../b", "a/./b", "a/", "a\\b", "c:a", "a\tb"] {
      expect manage("PUBLISH aurora\nFILE {path}\nEND\n") == "ERR bad"
    }

    for (lines, reason) in [
      ("", "bad"),
      ("INSERT license\n", "bad"),
      ("DATA 1\nx\n", "bad"),
      ("FILE a\nDATA 1\nxy\n", "bad"),
      ("FILE a\nFILE a\n", "duplicate"),
      ("FILE a/b/c\nFILE a/b\n", "duplicate"),
      ("FILE a\nDATA 1\nx\nDATA 4000000000\n", "large"),
    ] {
      expect manage("PUBLISH aurora\n{lines}END\n") == "ERR {reason}"
    }

    expect manage("PUBLISH aurora\nFILE a\nEND\n") == "OK 1"
  })
}

// Publishes the bundle `t`, each of whose files holds one byte.
fn publish_paths(paths: [Text]) -> Text {
  manage("PUBLISH t\n{paths.map(path => "FILE {path}\n{data("x")}").join("")}END\n")
}

test "a bundle is refused if unpacking it on Windows or macOS would lose a file" {
  with_server(() => {
    for (first, second) in [
      ("LICENSE", "license"),
      ("\u{e9}.css", "E\u{301}.CSS"),
      ("straße", "STRASSE"),
      ("Docs", "docs/a"),
      ("docs/a", "Docs"),
    ] {
      expect publish_paths([first, second]) == "ERR duplicate"
    }

    for path in ["notes.", "a /b", ".. /x"] { expect publish_paths([path]) == "ERR bad" }
    expect pack_count() == 0
  })
}

test "paths that lose no file are accepted, and go into the copy exactly as given" {
  with_server(() => {
    paths: List<Text> = ["Css/a", "css/b", ".htaccess", "e.txt", "e\u{301}.txt", " a b"]
    expect publish_paths(paths) == "OK 1"
    expect manage("DETAILS ann t\nEND\n") == "OK"
    ann = begin("ann", "t", plain.zip_of(paths.map(path => (copy path, copy "x".bytes))))
    expect size_and_crc(ann.bytes) == "554 7d1593f7"
    ann.check_whole("ann")
  })
}

test "a name may have 64 letters, and a path 255 bytes with no control character" {
  with_server(() => {
    (name, path) = ("n".repeat(64), "p".repeat(255))
    expect manage("PUBLISH {name}\nFILE {path}\nEND\n") == "OK 1"
    expect manage("PUBLISH {name}n\nFILE a\nEND\n") == "ERR bad"
    expect publish_paths(["{path}p"]) == "ERR bad"
    expect publish_paths(["é".repeat(128)]) == "ERR bad"
    expect publish_paths(["a\u{7f}b"]) == "ERR bad"
  })
}

test "the marketplace sets a buyer's details" {
  with_server(() => {
    expect manage("DETAILS ann aurora\n{field("license", "Ann\nEND\n")}END\n") == "OK"
    expect manage("DETAILS ann aurora\r\nFIELD color 0\r\n\r\nEND\r\n") == "OK"
  })
}

test "details that are malformed or too large are rejected" {
  with_server(() => {
    many_fields = List.filled_by(257, i => field("f{i}", "")).join("")
    for (lines, reason) in [
      ("FIELD a 1\nxy\n", "bad"),
      ("FIELD a -1\n", "bad"),
      ("FIELD a/b 1\nx\n", "bad"),
      ("FIELD a 99999999999999999999\n", "bad"),
      ("FIELD a 1\nx\nFIELD a 1\ny\n", "duplicate"),
      ("FIELD a 1\nx\nFIELD b 1048576\n", "large"),
      (many_fields[..], "large"),
    ] {
      expect manage("DETAILS ann aurora\n{lines}END\n") == "ERR {reason}"
    }
  })
}

test "only the marketplace may give commands" {
  with_server(() => {
    expect manage("") == ""
    command = each(
      "PUBLISH aurora\nFILE a\nEND\n",
      "DETAILS ann aurora\nEND\n",
      "BEGIN ann aurora\n",
      "CANCEL x\n",
      "REVOKE ann aurora\n",
      "WITHDRAW aurora 1\n",
      "PRUNE aurora\n",
    )
    expect send("stranger", command) == "ERR denied\n"
    expect send("guesser", "AUTH not-the-right-token\n{command}") == "ERR denied\n"
  })
}

// What Bob is told about his own download, and when he tries these ids and Ann's name.
fn replies_to_bob(own_id: Str, guesses: [Text]) -> List<Text> {
  var requests: List<Text> = ["BEGIN ann aurora", "DETAILS ann aurora\nEND", "STAT ann"]
  for id in [copy own_id] + guesses {
    requests.append(["STAT {id}", "GET {id} 0 100", "CRC {id} 0 100", "CRC {id} 0 9999"])
  }

  requests.map(request => {
    reply = send("bob", "{request}\n")
    scenarios.close("bob")
    reply
  })
}

test "no reply shows Bob that Ann has a download, or that he has nearly guessed its id" {
  with_server(() => {
    expect publish_aurora("one") == "OK 1"
    expect set_details("bob", "aurora", "Licensed to Bob", "red") == "OK"
    bobs = begin("bob", "aurora", aurora_copy("one", "Licensed to Bob", "red")).id
    before = replies_to_bob(bobs, List.filled(4, "x"))

    expect set_details("ann", "aurora", "Licensed to Ann", "red") == "OK"
    ann = begin("ann", "aurora", aurora_copy("one", "Licensed to Ann", "red"))
    ann.check_whole("ann")
    id = ann.id
    last_digit = if id.ends_with("0") { "1" } else { "0" }
    guesses: List<Text> = ["{id[..31]}{last_digit}", id[..31], id[1..], "{id}0"]
    expect replies_to_bob(bobs, guesses) == before
  })
}

test "one connection's token doesn't let another give commands" {
  with_server(() => {
    expect send("shop", "AUTH {token}\n") == "OK\n"
    expect send("stranger", "DETAILS ann aurora\nEND\n") == "ERR denied\n"
    for i, guess in ["", "shop", "shop:{token}", token[1..], "{token}x"] {
      expect send("guesser-{i}", "AUTH {guess}\n") == "ERR denied\n"
    }
  })
}

test "an error closes the connection, and the lines after it aren't run" {
  with_server(() => {
    reply = write_bytes("stranger", "HELLO\nAUTH {token}\n", 1s)
    expect reply.bytes() == "ERR bad\n"
    expect reply.is_closed()
    expect send("talker", "A".repeat(2_000)) == "ERR large\n"
  })
}

test "a shutdown doesn't wait for an idle client" {
  with_server(() => {
    expect send("shop", "AUTH {token}\n") == "OK\n"
    since = checkpoint()
    send_sigterm()
    expect since.exit_codes() == [0]
    expect checkpoint().at - since.at < 1000
  })
}

// ## Ending downloads and removing editions

// Publishes edition 1 of `t`, which Ann and Bob both buy with the license Pro.
fn sell_first_edition() {
  publish_numbered("t", 1)
  for buyer in ["ann", "bob"] { expect set_details(buyer, "t", "Pro") == "OK" }
}

test "CANCEL ends one download, even on a connection that was using it, and the purchase stays" {
  with_server(() => {
    sell_first_edition()
    (a, b) =
      (begin("ann", "t", numbered_copy(1, "Pro")), begin("bob", "t", numbered_copy(1, "Pro")))
    expect size_and_crc(a.bytes) == "194 3e835342"
    expect send("stranger", "CANCEL {a.id}\n") == "ERR denied\n"
    a.check_whole("ann")

    expect manage("CANCEL {a.id}\n") == "OK"
    expect send("ann", "GET {a.id} 0 1\n") == "ERR missing\n"
    a.check_ended()
    b.check_whole()

    c = begin("ann", "t", numbered_copy(1, "Pro"))
    expect c.id != a.id
    c.check_whole()
    a.check_ended()
  })
}

test "REVOKE ends every download of one purchase, and they stay ended if it's bought again" {
  with_server(() => {
    sell_first_edition()
    (a, b) =
      (begin("ann", "t", numbered_copy(1, "Pro")), begin("bob", "t", numbered_copy(1, "Pro")))
    expect manage("CANCEL {a.id}\n") == "OK"
    c = begin("ann", "t", numbered_copy(1, "Pro"))
    expect set_details("ann", "t", "Team") == "OK"
    d = begin("ann", "t", numbered_copy(1, "Team"))
    expect size_and_crc(d.bytes) == "195 a17caa73"
    publish_numbered("u", 1)
    expect set_details("ann", "u", "Pro") == "OK"
    other = begin("ann", "u", numbered_copy(1, "Pro"))

    expect manage("REVOKE ann t\n") == "OK 2"
    for ended in [c, d] { ended.check_ended() }
    for command in ["BEGIN", "REVOKE"] { expect manage("{command} ann t\n") == "ERR missing" }
    for kept in [b, other] { kept.check_whole() }

    expect set_details("ann", "t", "Team") == "OK"
    again = begin("ann", "t", numbered_copy(1, "Team"))
    scenarios.kill()
    start([])
    again.check_whole("ann")
    for ended in [a, c, d] { ended.check_ended() }
  })
}

// Ann has begun edition 1 of `t`, and she and Bob have both begun edition 3. Returns them in order.
fn sell_three_editions() -> (Begun, Begun, Begun) {
  sell_first_edition()
  first = begin("ann", "t", numbered_copy(1, "Pro"))
  for number in [2, 3] { publish_numbered("t", number) }
  (first, begin("ann", "t", numbered_copy(3, "Pro")), begin("bob", "t", numbered_copy(3, "Pro")))
}

test "WITHDRAW ends an edition's downloads and rolls the bundle back, but its number is spent" {
  with_server(() => {
    (first, anns, bobs) = sell_three_editions()
    for words in ["t x", "t -1", "t", "t 3 3"] { expect manage("WITHDRAW {words}\n") == "ERR bad" }
    for words in ["t 0", "t 4", "u 1"] { expect manage("WITHDRAW {words}\n") == "ERR missing" }
    anns.check_whole()

    expect manage("WITHDRAW t 3\n") == "OK 2"
    expect pack_count() == 2
    for ended in [anns, bobs] { ended.check_ended() }
    first.check_whole()
    rolled_back = begin("bob", "t", numbered_copy(2, "Pro"))
    expect size_and_crc(rolled_back.bytes) == "194 e4b26f81"

    send_sigterm()
    start([])
    publish_numbered("t", 4)
    for ended in [anns, bobs] { ended.check_ended() }
  })
}

test "PRUNE keeps the latest edition and those in use, and numbers go on after all are removed" {
  with_server(() => {
    (first, _, _) = sell_three_editions()
    expect manage("WITHDRAW t 3\n") == "OK 2"
    bobs = begin("bob", "t", numbered_copy(2, "Pro"))
    publish_numbered("t", 4)

    expect manage("PRUNE t\n") == "OK 0"
    expect manage("CANCEL {bobs.id}\n") == "OK"
    expect manage("PRUNE t\n") == "OK 1"
    expect pack_count() == 2
    first.check_whole()
    expect manage("WITHDRAW t 2\n") == "ERR missing"
    expect manage("WITHDRAW t 4\n") == "OK 0"
    expect manage("WITHDRAW t 1\n") == "OK 1"
    expect pack_count() == 0
    for command in ["BEGIN ann t", "PRUNE t", "PRUNE u"] {
      expect manage("{command}\n") == "ERR missing"
    }

    send_sigterm()
    start([])
    publish_numbered("t", 5)
    expect size_and_crc(begin("ann", "t", numbered_copy(5, "Pro")).bytes) == "194 c24e0407"
  })
}

// Publishes editions 1 and 2 of `t`, and returns the paths of their packs.
fn publish_two_editions() -> (Text, Text) {
  publish_numbered("t", 1)
  [first] = pack_paths() else panic("there isn't one pack")
  publish_numbered("t", 2)
  [second] = pack_paths().filter(path => path != first) else panic("there isn't a second pack")
  (first, second)
}

test "the next start deletes a withdrawn edition's pack after a crash, and keeps any other" {
  with_server(() => {
    (first, second) = publish_two_editions()
    expect send("editor", "AUTH {token}\n") == "OK\n"

    // The change is written, and the server is killed while it waits for the sync.
    scenarios.set_disk_fault(:slow(5s))
    expect write_bytes("editor", "WITHDRAW t 1\n", 1s).bytes().is_empty()
    scenarios.kill()
    scenarios.set_disk_fault(:ok)
    expect pack_paths().has(first)

    foreign: Text = "data/packs/{"0123456789abcdef".repeat(2)}"
    scenarios.write_file(foreign, "from another data folder")
    start([])
    expect Set.of(pack_paths()) == Set.of([second, foreign])
    expect manage("WITHDRAW t 1\n") == "ERR missing"
  })
}

test "an edition is removed even if its pack can't be deleted, and each start tries again" {
  with_server(() => {
    (first, second) = publish_two_editions()
    scenarios.remove_file(first)
    scenarios.write_file("{first}/obstacle", "")
    expect manage("WITHDRAW t 1\n") == "OK 0"
    scenarios.kill()
    start([])
    expect manage("WITHDRAW t 1\n") == "ERR missing"

    scenarios.kill()
    scenarios.remove_file("{first}/obstacle")
    start([])
    power_loss()
    expect pack_paths() == [second]
  })
}

test "a server whose memory is too full for new sales still takes all four commands" {
  with_server(() => {
    (first, _, bobs) = sell_three_editions()
    runtime.simulate_memory_shortage(true)
    expect set_details("cy", "t", "Pro") == "ERR down"

    since = checkpoint()
    expect manage("PRUNE t\n") == "OK 1"
    expect manage("CANCEL {bobs.id}\n") == "OK"
    expect manage("WITHDRAW t 3\n") == "OK 1"
    first.check_whole()
    expect manage("REVOKE ann t\n") == "OK 1"
    expect pack_count() == 1 and not since.was_logged("can't clear")
  })
}

fn Begun.is_served(self) -> Bool { manage("STAT {@id}\n") != "ERR missing" }

test "whatever fails, a command ends all of its downloads or none, and what was confirmed is kept" {
  set_time_limit(120s)
  with_server(() => {
    (first, anns, bobs) = sell_three_editions()
    (command, confirmation, ended, packs_left) = each(
      ("CANCEL {anns.id}", "OK", [false, true, false], 3),
      ("REVOKE ann t", "OK 2", [true, true, false], 3),
      ("WITHDRAW t 3", "OK 2", [false, true, true], 2),
    )
    reply = simulate(() => manage("{command}\n"))

    power_loss()
    start([])
    took_effect = not anns.is_served()
    expect took_effect or reply != confirmation
    expect pack_count() == if took_effect { packs_left } else { 3 }
    for i, begun in [first, anns, bobs] {
      if took_effect and ended[i] { begun.check_ended() } else { begun.check_whole() }
    }
  })
}

test "whatever fails, PRUNE removes all of the unused editions or none" {
  with_server(() => {
    (first, _, _) = sell_three_editions()
    for number in [4, 5] { publish_numbered("t", number) }
    reply = simulate(() => manage("PRUNE t\n"))

    power_loss()
    start([])
    took_effect = pack_count() == 3
    expect took_effect or (pack_count() == 5 and reply != "OK 2")
    expect manage("PRUNE t\n") == if took_effect { "OK 0" } else { "OK 2" }
    first.check_whole()
  })
}

test "whatever fails, a download stays ended once either of two CANCELs at once has said so" {
  with_server(() => {
    sell_first_edition()
    begun = begin("ann", "t", numbered_copy(1, "Pro"))
    replies = simulate(() => tasks.map_index(2, i => manage("CANCEL {begun.id}\n", "shop-{i}")))

    power_loss()
    start([])
    expect replies.count(reply => reply == "OK") <= 1
    if replies.has("OK") or replies.has("ERR missing") { begun.check_ended() }
  })
}

test "a BEGIN that overlaps with REVOKE or WITHDRAW is either ended and counted, or refused" {
  with_server(() => {
    sell_first_edition()
    command = each("REVOKE ann t\n", "WITHDRAW t 1\n")
    (begun, ended) = simulate(
      only: [],
      () => tasks.all(() => manage("BEGIN ann t\n"), () => manage(command, "editor")),
    )

    if id_in(begun) is some(id) {
      expect ended == "OK 1" and manage("STAT {id}\n") == "ERR missing"
    } else {
      expect (begun, ended) == ("ERR missing", "OK 0")
    }
  })
}

test "commands that overlap count each download once, and a download that's left is served" {
  with_server(() => {
    (first, anns, bobs) = sell_three_editions()
    commands: List<Text> = ["REVOKE bob t", "WITHDRAW t 3", "PRUNE t", "GET {first.id} 0 0"]
    [revoked, withdrawn, pruned, got] = simulate(
      only: [],
      () => tasks.map_index(4, i => manage("{commands[i]}\n", "shop-{i}")),
    ) else panic("there aren't four replies")

    expect "{revoked}, {withdrawn}" is "OK 1, OK 1" | "OK 0, OK 2"
    expect (pruned[..], pack_count()) is ("OK 1", 1) | ("OK 0", 2)
    expect got == "OK 0 00000000"
    first.check_whole()
    for ended in [anns, bobs] { ended.check_ended() }
  })
}

test "a restored store undoes later endings, but can't bring back a pack" {
  with_server(() => {
    (first, anns, _) = sell_three_editions()
    backup = swap_store(Map())
    _ = swap_store(backup)
    expect manage("CANCEL {first.id}\n") == "OK" and manage("WITHDRAW t 3\n") == "OK 2"

    _ = swap_store(backup)
    first.check_whole()
    expect send("ann", "GET {anns.id} 0 1\n") == "ERR down\n"
    expect manage("WITHDRAW t 3\n") == "OK 2"
  })
}

fn is_in_data_folder(text: Str) -> Bool {
  scenarios.main_host().edit_disk(disk => disk.files.any((_, bytes) => bytes.contains(text)))
}

test "a revoked buyer's details leave the data folder within a day" {
  with_server(() => {
    publish_numbered("t", 1)
    for license in ["Ann of Elm Street", "Ann of Oak Street"] {
      expect set_details("ann", "t", license) == "OK"
      _ = begin("ann", "t", numbered_copy(1, license))
    }

    expect is_in_data_folder("Ann of")
    expect manage("REVOKE ann t\n") == "OK 2"
    restarts = each(false, true)
    for _ in 0..4 {
      wait(6h, jumps: 10)
      if restarts {
        scenarios.kill()
        start([])
      }
    }

    expect not is_in_data_folder("Ann of")
  })
}

// A GET of a whole copy, whose reader has paused.
type Transfer { buyer: Text, begun: Begun, received: List<u8> }

fn pause_transfer(buyer: Str, expected: [u8]) -> Transfer {
  begun = begin(buyer, "aurora", expected)
  received = write_bytes(buyer, "GET {begun.id} 0 {expected.size}\n", 0s).bytes()
  Transfer { buyer, begun, received }
}

fn Transfer.whole_reply(self) -> List<u8> {
  concat(["OK {size_and_crc(@begun.bytes)}\n", @begun.bytes])
}

// Ann and Bob each start on a copy that's over a megabyte.
fn pause_transfers() -> (Transfer, Transfer) {
  notes = List.filled_by(220_000, i => "{i}").join("")
  expect publish_aurora(notes) == "OK 1"
  for buyer in ["ann", "bob"] { expect set_details(buyer, "aurora", "Pro", "red") == "OK" }
  expected = aurora_copy(notes, "Pro", "red")
  (pause_transfer("ann", expected), pause_transfer("bob", expected))
}

fn Transfer.check_finishes(self) {
  expect @received + write_bytes(@buyer, "", 10s).bytes() == @whole_reply()
}

fn Transfer.check_cut_short(self) {
  rest = write_bytes(@buyer, "", 10s)
  expect rest.is_closed() and rest.bytes().size <= 256 << 10
  expect @whole_reply().starts_with(@received + rest.bytes())
}

test "a transfer is cut short when its download ends, and the command doesn't wait for it" {
  with_server(() => {
    (ann, bob) = pause_transfers()
    (command, reply) = each(("CANCEL {ann.begun.id}", "OK"), ("REVOKE ann aurora", "OK 1"))
    expect manage("{command}\n") == reply
    ann.check_cut_short()
    bob.check_finishes()
  })
}

test "every transfer of an edition is cut short when it's withdrawn" {
  with_server(() => {
    (ann, bob) = pause_transfers()
    expect manage("WITHDRAW aurora 1\n") == "OK 2"
    for transfer in [ann, bob] { transfer.check_cut_short() }
  })
}

// ## Scripts

// Checks that Ann's download of `s` is a copy of these files, with this size and CRC.
fn check_anns_copy(files: [(Text, List<u8>)], totals: Str) -> Begun {
  ann = begin("ann", "s", plain.zip_of(files))
  expect size_and_crc(ann.bytes) == totals
  ann.check_stat("ann")
  ann.check_whole("ann")
  scenarios.close("ann")
  ann
}

fn installer_for(license: Str) -> List<(Text, List<u8>)> {
  [("LICENSE", copy license.bytes), ("install.sh", concat(["#!/bin/sh\necho {license}\n"]))]
}

test "a script is executable in every range and checksum, and still is after a restart" {
  with_server(() => {
    script = "FILE install.sh\n{data("#!/bin/sh\necho ")}INSERT license\n{data("\n")}"
    expect manage("PUBLISH s\nFILE LICENSE\nINSERT license\n{script}END\n") == "OK 1"
    expect set_details("ann", "s", "Pro") == "OK"
    a = check_anns_copy(installer_for("Pro"), "230 f95bc907")

    expect a.bytes[192] == 0xed
    for (from, size, sum) in [(0, 192, "407a7354"), (192, 1, "0cb97148"), (193, 37, "d6a43390")] {
      expect send("buyer", "CRC {a.id} {from} {size}\n") == "OK {size} {sum}\n"
      a.check_range("buyer", from, from + size)
    }

    scenarios.kill()
    start([])
    expect check_anns_copy(installer_for("Pro"), "230 f95bc907").id == a.id
    expect set_details("ann", "s", "Team") == "OK"
    expect check_anns_copy(installer_for("Team"), "232 3519ae19").id != a.id
  })
}

// Publishes `s`, each of whose files has these contents, and checks Ann's copy.
fn check_copy_of(paths: [Text], contents: Str, totals: Str) {
  files = paths.map(path => "FILE {path}\n{data(contents)}").join("")
  expect manage("PUBLISH s\n{files}END\n") == "OK 1"
  expect set_details("ann", "s", "Pro") == "OK"
  _ = check_anns_copy(paths.map(path => (copy path, copy contents.bytes)), totals)
}

test "a file is a script if its name ends in .sh, or it's directly inside a folder named bin" {
  paths: List<Text> = [
    "a.sh", ".sh", "tools/set up.sh", "bin/build", "bin/notes.txt", "vendor/bin/lint",
  ]
  with_server(() => check_copy_of(paths, "", "596 9b4dd161"))
}

test "no other file is a script, even if it begins with #!" {
  paths: List<Text> = [
    "RUN.SH", "a.sh.txt", "crash", "old.sh/readme", "sbin/x", "bin/lib/x", "tools/bin",
    "vendor/Bin/x",
  ]
  with_server(() => check_copy_of(paths, "#!/bin/sh", "838 cd7dcdc4"))
}

// ## The server beside a model that stores every copy in full

type Buyer = ann | bob
type Bundle = aurora | aurora_pro  // One name begins with the other, so their keys are neighbors.
type License = mit | gpl | custom  // The first two are equally long.

type Action =
  | publish(Bundle)
  | set_details(Buyer, Bundle, License)
  | begin(Buyer, Bundle)
  | cancel(which: u8)
  | revoke(Buyer, Bundle)
  | withdraw(Bundle, which: u8)
  | prune(Bundle)
  | restart

type Actions = List<Action> where it.size <= 20

type StoredCopy {
  buyer: Buyer,
  bundle: Bundle,
  number: Int,
  bytes: List<u8>,
  has_ended: Bool = false,
}

type Model {
  last_numbers: Map<Bundle, Int> = Map(),
  editions: List<(Bundle, Int)> = [],
  licenses: Map<(Buyer, Bundle), License> = Map(),
  latest_ids: Map<(Buyer, Bundle), Text> = Map(),
  copies: Map<Text, StoredCopy> = Map(),
}

fn Model.latest_number(self, bundle: Bundle) -> Int? {
  @editions.filter(edition => edition.0 == bundle).map(edition => edition.1).max()
}

// Ends the downloads that are chosen, and returns how many hadn't ended already.
fn Model.end(edit self, is_chosen: fn(Text, StoredCopy) -> Bool) -> Int {
  ids = @copies.filter_map((id, stored) => if not stored.has_ended and is_chosen(id, stored) {
    some(copy id)
  } else {
    none
  })

  for id in ids { @copies[id].has_ended = true }
  ids.size
}

// Has the server take the action too, and checks its reply.
fn Model.act(edit self, action: Action) {
  match action {
    :publish(bundle) => {
      number = (@last_numbers.get(bundle) else 0) + 1
      @last_numbers[bundle] = number
      @editions.push((bundle, number))
      parts = "{data("{bundle} {number} for ")}INSERT license\n"
      expect manage("PUBLISH {bundle}\nFILE a\n{parts}END\n") == "OK {number}"
    }
    :set_details(buyer, bundle, license) => {
      @licenses[(buyer, bundle)] = license
      expect set_details(buyer.name, bundle.name, license.name) == "OK"
    }
    :begin(buyer, bundle) => @begin(buyer, bundle)
    :cancel(which) => {
      id = @copies.keys()[Int(which) % @copies.size]
      count = @end((other, _) => other == id)
      expect manage("CANCEL {id}\n") == if count == 1 { "OK" } else { "ERR missing" }
    }
    :revoke(buyer, bundle) => {
      was_bought = @licenses.swap_remove((buyer, bundle)) is not none
      count = @end((_, stored) => stored.buyer == buyer and stored.bundle == bundle)
      expect manage("REVOKE {buyer} {bundle}\n") == count_or_missing(was_bought, count)
    }
    :withdraw(bundle, which) => {
      number = Int(which) % ((@last_numbers.get(bundle) else 0) + 2)
      was_there = @editions.has((bundle, number))
      @editions.retain(edition => edition != (bundle, number))
      count = @end((_, stored) => stored.bundle == bundle and stored.number == number)
      expect manage("WITHDRAW {bundle} {number}\n") == count_or_missing(was_there, count)
    }
    :prune(bundle) => @prune(bundle)
    :restart => {
      power_loss()
      start([])
    }
  }

  expect pack_count() == @editions.size
}

fn count_or_missing(was_there: Bool, count: Int) -> Text {
  if was_there { "OK {count}" } else { "ERR missing" }
}

fn Model.prune(edit self, bundle: Bundle) {
  latest = @latest_number(bundle)
  unused = @editions.filter(edition => {
    edition.0 == bundle
      and edition.1 != latest
      and not @copies.any(
        (_, stored) => not stored.has_ended and (stored.bundle, stored.number) == edition
      )
  })

  @editions.retain(edition => not unused.has(edition))
  expect manage("PRUNE {bundle}\n") == count_or_missing(latest is not none, unused.size)
}

fn Model.begin(edit self, buyer: Buyer, bundle: Bundle) {
  reply = manage("BEGIN {buyer} {bundle}\n")
  (some(number), some(license)) = (@latest_number(bundle), @licenses.get((buyer, bundle))) else {
    expect reply == "ERR missing"
    return
  }

  expected = plain.zip_of([("a", concat(["{bundle} {number} for {license}"]))])
  id = begun_by(reply, expected).id
  if @latest_ids.get((buyer, bundle)) is some(latest)
      and not @copies[latest].has_ended
      and @copies[latest].bytes == expected {
    expect id == latest
  } else {
    expect not @copies.has(id)
  }

  @latest_ids[(buyer, bundle)] = id
  @copies[id] = StoredCopy { buyer, bundle, number, bytes: expected }
}

fn Model.begin_all(edit self) {
  for buyer in Buyer.all {
    for bundle in Bundle.all { @begin(buyer, bundle) }
  }
}

test "buyers of several bundles each get their own copy, until it's ended" (
  actions: Actions,
  cut: u8,
) {
  with_server(() => {
    // Few random lists would get as far as a download, so two have begun already.
    var model = Model {}
    model.act(:publish(:aurora))
    model.act(:set_details(:ann, :aurora, :mit))
    model.act(:set_details(:bob, :aurora, :gpl))
    model.act(:set_details(:ann, :aurora_pro, :custom))
    model.begin_all()
    for action in actions { model.act(action) }
    model.begin_all()

    for id, stored in model.copies {
      begun = Begun { id, bytes: stored.bytes }
      if stored.has_ended {
        begun.check_ended()
        continue
      }

      at = Int(cut) % begun.bytes.size
      begun.check_stat("buyer")
      begun.check_range("buyer", at, begun.bytes.size)
      begun.check_range("buyer", 0, at)
    }
  })
}
