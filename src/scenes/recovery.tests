// Downloads outlast crashes, failing disks and restored backups.
import server/scenarios { power_loss, send_sigterm, start }
import ../plain
import ./steps {
  announces, aurora_copy, begin, begin_for_ann, Begun, data, id_in, manage, pack_paths,
  publish_aurora, send, set_details, size_and_crc, StoreFiles, swap_store, with_server,
}

with scenarios

// These run many times, each with a different fault inside `simulate`: a crash, a power loss, a
// full disk or a failed sync, at each write and sync in turn.
test "whatever fails, an edition is published whole or not at all, and older downloads go on" {
  with_server(() => {
    first = begin_for_ann()
    reply = simulate(() => publish_aurora("two"))

    second = aurora_copy("two", "Licensed to Ann", "red")
    begun = manage("BEGIN ann aurora\n")
    power_loss()
    start([])
    first.check_whole("ann")
    if reply == "OK 2" or begun != "OK {first.id} {size_and_crc(first.bytes)}" {
      begin("ann", "aurora", second).check_whole("ann")
    }
  })
}

test "whatever fails, details and a download that were confirmed are kept" {
  with_server(() => {
    before = begin_for_ann().bytes
    after = aurora_copy("one", "Another license", "blue")
    (saved, begun) = simulate(() => {
      (set_details("ann", "aurora", "Another license", "blue"), manage("BEGIN ann aurora\n"))
    })

    power_loss()
    start([])
    if saved == "OK" { _ = begin("ann", "aurora", after) }
    if id_in(begun) is some(id) {
      is_new = saved == "OK" or not announces(begun, before)
      Begun { id, bytes: if is_new { after } else { before } }.check_whole("ann")
    }
  })
}

test "a download resumes once a mislaid store is back, even if an empty one was published to" {
  with_server(() => {
    ann = begin_for_ann()
    mislaid = swap_store(Map())
    expect publish_aurora("two") == "OK 1"
    send_sigterm()
    start([])

    _ = swap_store(mislaid)
    ann.check_whole("ann")
  })
}

test "while a pack is gone only its ranges are refused, and they're served once it's back" {
  with_server(() => {
    files = "FILE LICENSE\n{data("For ")}INSERT license\nFILE LICENSE;1\nFILE CON\n"
    expect manage("PUBLISH n\n{files}END\n") == "OK 1"
    expect set_details("ann", "n", "Pro") == "OK"
    expected = plain.zip_of([("LICENSE", copy "For Pro".bytes), ("LICENSE;1", []), ("CON", [])])
    expect size_and_crc(expected) == "295 fa8e8c16"
    ann = begin("ann", "n", expected)

    send_sigterm()
    [path] = pack_paths() else panic("there isn't one pack")
    pack = scenarios.read_file_bytes(path) else panic("the pack can't be read")
    scenarios.remove_file(path)
    start([])
    expect begin("ann", "n", expected).id == ann.id
    ann.check_stat("ann")
    for query in ["GET", "CRC"] { expect send(query, "{query} {ann.id} 0 1\n") == "ERR down\n" }

    send_sigterm()
    scenarios.write_file(path, pack)
    start([])
    ann.check_whole()
  })
}

// A store, and the downloads that were begun in it.
type Backup { files: StoreFiles = Map(), downloads: List<Begun> = [] }
type Upkeep = publish | back_up | restore(which: u8)
type Upkeeps = List<Upkeep> where it.size <= 6

test "whichever stores were used in between, each still serves its downloads" (steps: Upkeeps) {
  with_server(() => {
    var backups: List<Backup> = [Backup {}], downloads: List<Begun> = [begin_for_ann()]
    for i, step in steps {
      match step {
        :publish => {
          expect publish_aurora("edition {i}").starts_with("OK ")
          expect set_details("ann", "aurora", "MIT", "red") == "OK"
          expected = aurora_copy("edition {i}", "MIT", "red")
          downloads.push(begin("ann", "aurora", expected))
        }
        :back_up => {
          files = swap_store(Map())
          _ = swap_store(files)
          backups.push(Backup { files, downloads })
        }
        :restore(which) => {
          restored = backups[Int(which) % backups.size]
          backups.push(Backup { files: swap_store(restored.files), downloads })
          downloads = restored.downloads
        }
      }
    }

    backups.push(Backup { files: swap_store(Map()), downloads })
    for backup in backups {
      _ = swap_store(backup.files)
      for begun in backup.downloads {
        begun.check_whole("ann")
        scenarios.close("ann")
      }
    }
  })
}
