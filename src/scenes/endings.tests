// Ending downloads and removing editions.
import runtime
import tasks
import server/scenarios { checkpoint, power_loss, send_sigterm, start, wait, write_bytes }
import ./steps {
  aurora_copy, begin, Begun, id_in, manage, numbered_copy, pack_count, pack_paths, publish_aurora,
  publish_numbered, send, set_details, size_and_crc, swap_store, token, with_server,
}

with scenarios

// Publishes edition 1 of `t`, which Ann and Bob both buy with the license Pro.
fn sell_first_edition() {
  publish_numbered("t", 1)
  for buyer in ["ann", "bob"] { expect set_details(buyer, "t", "Pro") == "OK" }
}

test "CANCEL ends one download, even on a connection that was using it, and the purchase stays" {
  with_server(() => {
    sell_first_edition()
    (a, b) =
      (begin("ann", "t", numbered_copy(1, "Pro")), begin("bob", "t", numbered_copy(1, "Pro")))
    expect size_and_crc(a.bytes) == "194 3e835342"
    expect send("stranger", "CANCEL {a.id}\n") == "ERR denied\n"
    a.check_whole("ann")

    expect manage("CANCEL {a.id}\n") == "OK"
    expect send("ann", "GET {a.id} 0 1\n") == "ERR missing\n"
    a.check_ended()
    b.check_whole()

    c = begin("ann", "t", numbered_copy(1, "Pro"))
    expect c.id != a.id
    c.check_whole()
    a.check_ended()
  })
}

test "REVOKE ends every download of one purchase, and they stay ended if it's bought again" {
  with_server(() => {
    sell_first_edition()
    (a, b) =
      (begin("ann", "t", numbered_copy(1, "Pro")), begin("bob", "t", numbered_copy(1, "Pro")))
    expect manage("CANCEL {a.id}\n") == "OK"
    c = begin("ann", "t", numbered_copy(1, "Pro"))
    expect set_details("ann", "t", "Team") == "OK"
    d = begin("ann", "t", numbered_copy(1, "Team"))
    expect size_and_crc(d.bytes) == "195 a17caa73"
    publish_numbered("u", 1)
    expect set_details("ann", "u", "Pro") == "OK"
    other = begin("ann", "u", numbered_copy(1, "Pro"))

    expect manage("REVOKE ann t\n") == "OK 2"
    for ended in [c, d] { ended.check_ended() }
    for command in ["BEGIN", "REVOKE"] { expect manage("{command} ann t\n") == "ERR missing" }
    for kept in [b, other] { kept.check_whole() }

    expect set_details("ann", "t", "Team") == "OK"
    again = begin("ann", "t", numbered_copy(1, "Team"))
    scenarios.kill()
    start([])
    again.check_whole("ann")
    for ended in [a, c, d] { ended.check_ended() }
  })
}

// Ann has begun edition 1 of `t`, and she and Bob have both begun edition 3. Returns them in order.
fn sell_three_editions() -> (Begun, Begun, Begun) {
  sell_first_edition()
  first = begin("ann", "t", numbered_copy(1, "Pro"))
  for number in [2, 3] { publish_numbered("t", number) }
  (first, begin("ann", "t", numbered_copy(3, "Pro")), begin("bob", "t", numbered_copy(3, "Pro")))
}

test "WITHDRAW ends an edition's downloads and rolls the bundle back, but its number is spent" {
  with_server(() => {
    (first, anns, bobs) = sell_three_editions()
    for words in ["t x", "t -1", "t", "t 3 3"] { expect manage("WITHDRAW {words}\n") == "ERR bad" }
    for words in ["t 0", "t 4", "u 1"] { expect manage("WITHDRAW {words}\n") == "ERR missing" }
    anns.check_whole()

    expect manage("WITHDRAW t 3\n") == "OK 2"
    expect pack_count() == 2
    for ended in [anns, bobs] { ended.check_ended() }
    first.check_whole()
    rolled_back = begin("bob", "t", numbered_copy(2, "Pro"))
    expect size_and_crc(rolled_back.bytes) == "194 e4b26f81"

    send_sigterm()
    start([])
    publish_numbered("t", 4)
    for ended in [anns, bobs] { ended.check_ended() }
  })
}

test "PRUNE keeps the latest edition and those in use, and numbers go on after all are removed" {
  with_server(() => {
    (first, _, _) = sell_three_editions()
    expect manage("WITHDRAW t 3\n") == "OK 2"
    bobs = begin("bob", "t", numbered_copy(2, "Pro"))
    publish_numbered("t", 4)

    expect manage("PRUNE t\n") == "OK 0"
    expect manage("CANCEL {bobs.id}\n") == "OK"
    expect manage("PRUNE t\n") == "OK 1"
    expect pack_count() == 2
    first.check_whole()
    expect manage("WITHDRAW t 2\n") == "ERR missing"
    expect manage("WITHDRAW t 4\n") == "OK 0"
    expect manage("WITHDRAW t 1\n") == "OK 1"
    expect pack_count() == 0
    for command in ["BEGIN ann t", "PRUNE t", "PRUNE u"] {
      expect manage("{command}\n") == "ERR missing"
    }

    send_sigterm()
    start([])
    publish_numbered("t", 5)
    expect size_and_crc(begin("ann", "t", numbered_copy(5, "Pro")).bytes) == "194 c24e0407"
  })
}

// Publishes editions 1 and 2 of `t`, and returns the paths of their packs.
fn publish_two_editions() -> (Text, Text) {
  publish_numbered("t", 1)
  [first] = pack_paths() else panic("there isn't one pack")
  publish_numbered("t", 2)
  [second] = pack_paths().filter(path => path != first) else panic("there isn't a second pack")
  (first, second)
}

test "the next start deletes a withdrawn edition's pack after a crash, and keeps any other" {
  with_server(() => {
    (first, second) = publish_two_editions()
    expect send("editor", "AUTH {token}\n") == "OK\n"

    // The change is written, and the server is killed while it waits for the sync.
    scenarios.set_disk_fault(:slow(5s))
    expect write_bytes("editor", "WITHDRAW t 1\n", 1s).bytes().is_empty()
    scenarios.kill()
    scenarios.set_disk_fault(:ok)
    expect pack_paths().has(first)

    foreign: Text = "data/packs/{"0123456789abcdef".repeat(2)}"
    scenarios.write_file(foreign, "from another data folder")
    start([])
    expect Set.of(pack_paths()) == Set.of([second, foreign])
    expect manage("WITHDRAW t 1\n") == "ERR missing"
  })
}

test "an edition is removed even if its pack can't be deleted, and each start tries again" {
  with_server(() => {
    (first, second) = publish_two_editions()
    scenarios.remove_file(first)
    scenarios.write_file("{first}/obstacle", "")
    expect manage("WITHDRAW t 1\n") == "OK 0"
    scenarios.kill()
    start([])
    expect manage("WITHDRAW t 1\n") == "ERR missing"

    scenarios.kill()
    scenarios.remove_file("{first}/obstacle")
    start([])
    power_loss()
    expect pack_paths() == [second]
  })
}

test "a server whose memory is too full for new sales still takes all four commands" {
  with_server(() => {
    (first, _, bobs) = sell_three_editions()
    runtime.simulate_memory_shortage(true)
    expect set_details("cy", "t", "Pro") == "ERR down"

    since = checkpoint()
    expect manage("PRUNE t\n") == "OK 1"
    expect manage("CANCEL {bobs.id}\n") == "OK"
    expect manage("WITHDRAW t 3\n") == "OK 1"
    first.check_whole()
    expect manage("REVOKE ann t\n") == "OK 1"
    expect pack_count() == 1 and not since.was_logged("can't clear")
  })
}

fn Begun.is_served(self) -> Bool { manage("STAT {@id}\n") != "ERR missing" }

test "whatever fails, a command ends all of its downloads or none, and what was confirmed is kept" {
  set_time_limit(120s)
  with_server(() => {
    (first, anns, bobs) = sell_three_editions()
    (command, confirmation, ended, packs_left) = each(
      ("CANCEL {anns.id}", "OK", [false, true, false], 3),
      ("REVOKE ann t", "OK 2", [true, true, false], 3),
      ("WITHDRAW t 3", "OK 2", [false, true, true], 2),
    )
    reply = simulate(() => manage("{command}\n"))

    power_loss()
    start([])
    took_effect = not anns.is_served()
    expect took_effect or reply != confirmation
    expect pack_count() == if took_effect { packs_left } else { 3 }
    for i, begun in [first, anns, bobs] {
      if took_effect and ended[i] { begun.check_ended() } else { begun.check_whole() }
    }
  })
}

test "whatever fails, PRUNE removes all of the unused editions or none" {
  with_server(() => {
    (first, _, _) = sell_three_editions()
    for number in [4, 5] { publish_numbered("t", number) }
    reply = simulate(() => manage("PRUNE t\n"))

    power_loss()
    start([])
    took_effect = pack_count() == 3
    expect took_effect or (pack_count() == 5 and reply != "OK 2")
    expect manage("PRUNE t\n") == if took_effect { "OK 0" } else { "OK 2" }
    first.check_whole()
  })
}

test "whatever fails, a download stays ended once either of two CANCELs at once has said so" {
  with_server(() => {
    sell_first_edition()
    begun = begin("ann", "t", numbered_copy(1, "Pro"))
    replies = simulate(() => tasks.map_index(2, i => manage("CANCEL {begun.id}\n", "shop-{i}")))

    power_loss()
    start([])
    expect replies.count(reply => reply == "OK") <= 1
    if replies.has("OK") or replies.has("ERR missing") { begun.check_ended() }
  })
}

test "a BEGIN that overlaps with REVOKE or WITHDRAW is either ended and counted, or refused" {
  with_server(() => {
    sell_first_edition()
    command = each("REVOKE ann t\n", "WITHDRAW t 1\n")
    (begun, ended) = simulate(
      only: [],
      () => tasks.all(() => manage("BEGIN ann t\n"), () => manage(command, "editor")),
    )

    if id_in(begun) is some(id) {
      expect ended == "OK 1" and manage("STAT {id}\n") == "ERR missing"
    } else {
      expect (begun, ended) == ("ERR missing", "OK 0")
    }
  })
}

test "commands that overlap count each download once, and a download that's left is served" {
  with_server(() => {
    (first, anns, bobs) = sell_three_editions()
    commands: List<Text> = ["REVOKE bob t", "WITHDRAW t 3", "PRUNE t", "GET {first.id} 0 0"]
    [revoked, withdrawn, pruned, got] = simulate(
      only: [],
      () => tasks.map_index(4, i => manage("{commands[i]}\n", "shop-{i}")),
    ) else panic("there aren't four replies")

    expect "{revoked}, {withdrawn}" is "OK 1, OK 1" | "OK 0, OK 2"
    expect (pruned[..], pack_count()) is ("OK 1", 1) | ("OK 0", 2)
    expect got == "OK 0 00000000"
    first.check_whole()
    for ended in [anns, bobs] { ended.check_ended() }
  })
}

test "a restored store undoes later endings, but can't bring back a pack" {
  with_server(() => {
    (first, anns, _) = sell_three_editions()
    backup = swap_store(Map())
    _ = swap_store(backup)
    expect manage("CANCEL {first.id}\n") == "OK" and manage("WITHDRAW t 3\n") == "OK 2"

    _ = swap_store(backup)
    first.check_whole()
    expect send("ann", "GET {anns.id} 0 1\n") == "ERR down\n"
    expect manage("WITHDRAW t 3\n") == "OK 2"
  })
}

fn is_in_data_folder(text: Str) -> Bool {
  scenarios.main_host().edit_disk(disk => disk.files.any((_, bytes) => bytes.contains(text)))
}

test "a revoked buyer's details leave the data folder within a day" {
  with_server(() => {
    publish_numbered("t", 1)
    for license in ["Ann of Elm Street", "Ann of Oak Street"] {
      expect set_details("ann", "t", license) == "OK"
      _ = begin("ann", "t", numbered_copy(1, license))
    }

    expect is_in_data_folder("Ann of")
    expect manage("REVOKE ann t\n") == "OK 2"
    restarts = each(false, true)
    for _ in 0..4 {
      wait(6h, jumps: 10)
      if restarts {
        scenarios.kill()
        start([])
      }
    }

    expect not is_in_data_folder("Ann of")
  })
}

// A GET of a whole copy, whose reader has paused.
type Transfer { buyer: Text, begun: Begun, received: List<u8> }

fn pause_transfer(buyer: Str, expected: [u8]) -> Transfer {
  begun = begin(buyer, "aurora", expected)
  received = write_bytes(buyer, "GET {begun.id} 0 {expected.size}\n", 0s).bytes()
  Transfer { buyer, begun, received }
}

fn Transfer.whole_reply(self) -> List<u8> {
  concat(["OK {size_and_crc(@begun.bytes)}\n", @begun.bytes])
}

// Ann and Bob each start on a copy that's over a megabyte.
fn pause_transfers() -> (Transfer, Transfer) {
  notes = List.filled_by(220_000, i => "{i}").join("")
  expect publish_aurora(notes) == "OK 1"
  for buyer in ["ann", "bob"] { expect set_details(buyer, "aurora", "Pro", "red") == "OK" }
  expected = aurora_copy(notes, "Pro", "red")
  (pause_transfer("ann", expected), pause_transfer("bob", expected))
}

fn Transfer.check_finishes(self) {
  expect @received + write_bytes(@buyer, "", 10s).bytes() == @whole_reply()
}

fn Transfer.check_cut_short(self) {
  rest = write_bytes(@buyer, "", 10s)
  expect rest.is_closed() and rest.bytes().size <= 256 << 10
  expect @whole_reply().starts_with(@received + rest.bytes())
}

test "a transfer is cut short when its download ends, and the command doesn't wait for it" {
  with_server(() => {
    (ann, bob) = pause_transfers()
    (command, reply) = each(("CANCEL {ann.begun.id}", "OK"), ("REVOKE ann aurora", "OK 1"))
    expect manage("{command}\n") == reply
    ann.check_cut_short()
    bob.check_finishes()
  })
}

test "every transfer of an edition is cut short when it's withdrawn" {
  with_server(() => {
    (ann, bob) = pause_transfers()
    expect manage("WITHDRAW aurora 1\n") == "OK 2"
    for transfer in [ann, bob] { transfer.check_cut_short() }
  })
}
