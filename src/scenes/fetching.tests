// Buyers fetch ranges of their copies, which stay the same whatever else goes on.
import tasks
import server/scenarios { power_loss, start, write_bytes }
import ../plain
import ./steps {
  announces, aurora_copy, begin, begin_for_ann, begun_by, data, manage, publish_aurora, send,
  set_details, size_and_crc, with_server,
}

with scenarios

test "ranges of any length join into the copy that's built in full" {
  with_server(() => {
    ann = begin_for_ann()
    ann.check_stat("ann")
    step = each(3, 50, 1_000)
    for from in 0..ann.bytes.size by step {
      ann.check_range("ann", from, min(from + step, ann.bytes.size))
    }

    ann.check_range("ann", 0, 0)
    ann.check_range("ann", ann.bytes.size, ann.bytes.size)
  })
}

test "a range can span several blocks and windows" {
  with_server(() => {
    ann = begin_for_ann(List.filled_by(60_000, i => "{i}").join(""))
    ann.check_whole("ann")
    ann.check_range("ann", 65_000, 200_001)
  })
}

test "a range can span several stretches, and a file can too" {
  with_server(() => {
    // The files before and after the long one take two stretches each, and it takes three.
    var lines = "", files = List<(Text, List<u8>)>()
    for i in 0..201 {
      repeats = if i == 100 { 300 } else { 1 }
      lines.add("FILE {i}\n" + "{data("{i} for ")}INSERT license\n".repeat(repeats))
      files.push(("{i}", concat(["{i} for Ann".repeat(repeats)])))
    }

    expect manage("PUBLISH aurora\n{lines}END\n") == "OK 1"
    expect set_details("ann", "aurora", "Ann", "red") == "OK"
    ann = begin("ann", "aurora", plain.zip_of(files))
    ann.check_whole("ann")
    for from in 0..ann.bytes.size by 997 {
      ann.check_range("ann", from, min(from + 2_000, ann.bytes.size))
    }
  })
}

test "a query needs a download's id, and a range inside it" {
  with_server(() => {
    ann = begin_for_ann()
    for i, (request, reason) in [
      ("STAT {"0".repeat(32)}", "missing"),
      ("GET {ann.id[..31]} 0 1", "missing"),
      ("GET {ann.id} 0 {ann.bytes.size + 1}", "range"),
      ("GET {ann.id} {ann.bytes.size} 1", "range"),
      ("GET {ann.id} {ann.bytes.size + 1} 0", "range"),
      ("GET {ann.id} {1 << 56} {1 << 56}", "range"),
      ("GET {ann.id} 0 {Int.max_value()}", "bad"),
      ("CRC {ann.id[..31]} 0 1", "missing"),
      ("CRC {ann.id} 1 {ann.bytes.size}", "range"),
      ("GET {ann.id} -1 1", "bad"),
      ("GET {ann.id} 0", "bad"),
    ] {
      expect send("client-{i}", "{request}\n") == "ERR {reason}\n"
    }
  })
}

test "a download resumes days later, after new details, a new edition and a power failure" {
  with_server(() => {
    ann = begin_for_ann()
    ann.check_range("monday", 0, 40)
    expect set_details("ann", "aurora", "Licensed to Ann's company", "green") == "OK"
    expect publish_aurora("the second edition") == "OK 2"
    changed = aurora_copy("the second edition", "Licensed to Ann's company", "green")
    newer = begin("ann", "aurora", changed)

    power_loss()
    scenarios.move_clock(scenarios.day * 4)
    start([])
    ann.check_range("friday", 40, ann.bytes.size)
    newer.check_whole("friday")
  })
}

test "parallel ranges stay consistent while the details change" {
  with_server(() => {
    ann = begin_for_ann()
    edges = [0, 45, 200, ann.bytes.size]
    simulate(only: [], () => {
      _ = tasks.map_index(4, i => {
        if i == 3 {
          expect set_details("ann", "aurora", "Another license", "blue") == "OK"
        } else {
          ann.check_range("part-{i}", edges[i], edges[i + 1])
        }
      })
    })
  })
}

test "a download that begins while the details change has all of the old or all of the new" {
  with_server(() => {
    before = begin_for_ann().bytes
    after = aurora_copy("one", "Another license", "blue")
    (_, reply) = simulate(
      only: [],
      () => tasks.all(
        () => set_details("ann", "aurora", "Another license", "blue", connection: "editor"),
        () => manage("BEGIN ann aurora\n"),
      ),
    )

    begun_by(reply, if announces(reply, before) { before } else { after }).check_whole("ann")
  })
}

test "a transfer that's under way isn't altered by new details, a new edition or other buyers" {
  with_server(() => {
    ann = begin_for_ann(List.filled_by(60_000, i => "{i}").join(""))

    // She reads nothing yet, so the server has to wait partway through her copy.
    var received = write_bytes("ann", "GET {ann.id} 0 {ann.bytes.size}\n", 0s).bytes()
    expect received.size < ann.bytes.size / 2
    expect publish_aurora("two") == "OK 2"
    for buyer in ["ann", "bob"] {
      expect set_details(buyer, "aurora", "For {buyer}", "blue") == "OK"
      other = aurora_copy("two", "For {buyer}", "blue")
      begin(buyer, "aurora", other).check_whole("other")
    }

    received.extend(write_bytes("ann", "", 10s).bytes())
    expect received == concat(["OK {size_and_crc(ann.bytes)}\n", ann.bytes])
  })
}
