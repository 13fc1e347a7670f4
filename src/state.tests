// These tests break each rule in `State.rules` on purpose, which the commands never do.
import ./editions { File }
import ./packs { Pack }

fn edition_with(path: editions.FilePath) -> Edition {
  Edition {
    pack: Frozen.of(Pack { name: "p", size: 0, running_crcs: [] }),
    files: Frozen.of([File { path, parts: [] }]),
  }
}

// Returns whether the rules allow this edit, once Ann has begun the download "first".
fn is_allowed(make_edit: fn(edit State)) -> Bool {
  var before = State {}
  _ = before.publish("aurora", edition_with("a"))
  before.set_details("ann", "aurora", Details())
  _ = before.begin("ann", "aurora", DownloadId("first"))

  var after = copy before, tx = saved_state.fake_tx("", Moment.epoch())
  make_edit(edit after)
  saved_state.run_rules(before, after, edit tx)
  tx.broken_rule is none
}

test "an edition can be added, but not changed or removed" {
  expect is_allowed(state => { _ = state.publish("aurora", edition_with("b")) })
  expect not is_allowed(state => state.editions.put(("aurora", 1), edition_with("b")))
  expect not is_allowed(state => state.editions.remove(("aurora", 1)))
}

test "a download can be removed, but not changed" {
  id = DownloadId("first")
  expect is_allowed(state => state.downloads.remove(id))
  expect not is_allowed(state => {
    _ = state.downloads.update(id, download => { download.size += 1 })
  })
}
