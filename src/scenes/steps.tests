// What every scene is made of. A scene runs the real main on a simulated network, disk and clock.
import crc
import server/scenarios { send_sigterm, start, write_bytes }
import ../main
import ../plain

pub const token = "a-token-for-the-tests"

pub fn with_server(scenario: fn()) {
  scenarios.run(
    main.main,
    settings: ["--listen", "127.0.0.1:8090", "TOKENS=shop:{token}"],
    scenario,
  )
}

// Sends bytes on the named connection, and returns what arrives.
pub fn send(connection: Str, bytes: [u8]) -> Text {
  write_bytes(connection, bytes, 10s).bytes().utf8_lossy()
}

// Sends a command on a new connection that has the marketplace's token, and returns the reply.
pub fn manage(command: [u8], connection: Str = "shop") -> Text {
  request = concat(["AUTH {token}\n", command])
  reply = scenarios.write_bytes_until(connection, request, 10s, so_far => so_far.bytes() != "OK\n")
  scenarios.close(connection)
  reply.bytes().utf8_lossy().trim_prefix("OK\n").trim_end()
}

pub fn field(name: Str, value: Str) -> Text { "FIELD {name} {value.size}\n{value}\n" }

pub fn data(bytes: Str) -> Text { "DATA {bytes.size}\n{bytes}\n" }

// Publishes a small bundle, which has the license in two files and an option in one.
pub fn publish_aurora(notes: Str) -> Text {
  manage(concat([
    "PUBLISH aurora\n",
    "FILE LICENSE\nINSERT license\n",
    "FILE notes.txt\n{data(notes)}",
    "FILE css/site.css\n{data("/* ")}INSERT license\n{data(" */ color: ")}INSERT color\n{data(";")}",
    "END\n",
  ]))
}

// The copy that a buyer should get of that bundle.
pub fn aurora_copy(notes: Str, license: Str, color: Str) -> List<u8> {
  plain.zip_of([
    ("LICENSE", copy license.bytes),
    ("notes.txt", copy notes.bytes),
    ("css/site.css", concat(["/* {license} */ color: {color};"])),
  ])
}

// Publishes an edition that has the license and its own number, and checks that it gets that
// number.
pub fn publish_numbered(bundle: Str, number: Int) {
  files = "FILE LICENSE\nINSERT license\nFILE v\n{data("{number}")}"
  expect manage("PUBLISH {bundle}\n{files}END\n") == "OK {number}"
}

// The copy that a buyer should get of such an edition.
pub fn numbered_copy(number: Int, license: Str) -> List<u8> {
  plain.zip_of([("LICENSE", copy license.bytes), ("v", concat(["{number}"]))])
}

pub fn set_details(
  buyer: Str,
  bundle: Str,
  license: Str,
  color: Str? = none,
  connection: Str = "shop",
) -> Text {
  option = if color is some(value) { field("color", value) } else { "" }
  manage("DETAILS {buyer} {bundle}\n{field("license", license)}{option}END\n", connection)
}

pub fn size_and_crc(bytes: [u8]) -> Text { "{bytes.size} {crc.crc32(0, bytes).hex(8)}" }

// A download's id, and the copy that it should give.
pub data Begun { id: Text, bytes: List<u8> }

// Returns the id in a reply to BEGIN, unless that was refused.
pub fn id_in(reply: Str) -> Text? {
  ["OK", id, _, _] = reply.words().list() else return none
  id
}

// Whether a reply to BEGIN has this copy's size and CRC.
pub fn announces(reply: Str, bytes: [u8]) -> Bool {
  id_in(reply) is some(id) and reply == "OK {id} {size_and_crc(bytes)}"
}

// Checks that a reply to BEGIN announces the expected copy.
pub fn begun_by(reply: Str, expected: [u8]) -> Begun {
  id = id_in(reply) else panic("the reply has no id")
  expect reply == "OK {id} {size_and_crc(expected)}"
  Begun { id, bytes: expected }
}

pub fn begin(buyer: Str, bundle: Str, expected: [u8]) -> Begun {
  begun_by(manage("BEGIN {buyer} {bundle}\n"), expected)
}

pub fn Begun.check_stat(self, connection: Str) {
  expect send(connection, "STAT {@id}\n") == "OK {size_and_crc(@bytes)}\n"
}

// Fetches a range, and checks that its checksum and its bytes are those of the expected copy.
pub fn Begun.check_range(self, connection: Str, from: Int, to: Int) {
  header = "OK {size_and_crc(@bytes[from..to])}\n"
  reply = write_bytes(connection, "GET {@id} {from} {to - from}\n", 10s).bytes()
  expect reply == concat([header, @bytes[from..to]])
  expect send(connection, "CRC {@id} {from} {to - from}\n") == header
}

pub fn Begun.check_whole(self, connection: Str = "buyer") {
  @check_range(connection, 0, @bytes.size)
}

// Checks that the id is treated like one that never existed, even if the range is wrong too.
pub fn Begun.check_ended(self) {
  for request in ["STAT {@id}", "GET {@id} 0 1", "CRC {@id} 0 0", "GET {@id} 0 {@bytes.size + 1}"] {
    expect send("latecomer", "{request}\n") == "ERR missing\n"
    scenarios.close("latecomer")
  }

  expect manage("CANCEL {@id}\n") == "ERR missing"
}

// Publishes `aurora`, and begins Ann's download of it.
pub fn begin_for_ann(notes: Str = "one") -> Begun {
  expect publish_aurora(notes) == "OK 1"
  expect set_details("ann", "aurora", "Licensed to Ann", "red") == "OK"
  begin("ann", "aurora", aurora_copy(notes, "Licensed to Ann", "red"))
}

// The files in the data folder, apart from the packs.
pub type StoreFiles = Map<Text, List<u8>>

fn is_in_store(path: Str) -> Bool {
  path.starts_with("data/") and not path.starts_with("data/packs/")
}

// Stops the server, and starts it with these files in place of its store. Returns those that it
// had.
pub fn swap_store(files: StoreFiles) -> StoreFiles {
  send_sigterm()
  taken = scenarios.main_host().edit_disk(disk => {
    var taken = copy disk.files
    taken.retain((path, _) => is_in_store(path))
    disk.files.retain((path, _) => not is_in_store(path))
    for path, bytes in files { disk.files[path] = bytes }
    taken
  })

  start([])
  taken
}

pub fn pack_paths() -> List<Text> {
  scenarios.main_host()
    .edit_disk(disk => disk.files.keys().filter(path => path.starts_with("data/packs/")))
}

pub fn pack_count() -> Int { pack_paths().size }
