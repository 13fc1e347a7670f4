// Some of these tests break each rule in `State.rules` on purpose, which the commands never do.
import ./editions { stub_edition }

// Ann has begun this many downloads, each of a new edition. They're "first", "2", "3" and so on.
fn with_downloads(count: Int) -> State {
  var state = State {}
  state.set_details("ann", "aurora", Details())
  for n in 1..=count {
    _ = state.publish("aurora", stub_edition("a"))
    _ = state.begin("ann", "aurora", DownloadId(if n == 1 { "first" } else { "{n}" }))
  }

  state
}

// Returns whether the rules allow this edit, once Ann has begun the download "first".
fn is_allowed(make_edit: fn(edit State)) -> Bool { is_allowed_after(with_downloads(1), make_edit) }

fn is_allowed_after(before: State, make_edit: fn(edit State)) -> Bool {
  var after = copy before, tx = saved_state.fake_tx("", Moment.epoch())
  make_edit(edit after)
  saved_state.run_rules(before, after, edit tx)
  tx.broken_rule is none
}

test "an edition can be added, but not changed or dropped without a record" {
  expect is_allowed(state => { _ = state.publish("aurora", stub_edition("b")) })
  expect not is_allowed(state => state.editions.put(("aurora", 1), stub_edition("b")))
  expect not is_allowed(state => state.editions.remove(("aurora", 1)))
}

test "a removed edition's number can't be given again" {
  var withdrawn = with_downloads(2)
  expect withdrawn.withdraw(("aurora", 2)) == 1
  expect is_allowed_after(withdrawn, state => { _ = state.publish("aurora", stub_edition("b")) })
  expect not is_allowed_after(
    withdrawn,
    state => state.editions.put(("aurora", 2), stub_edition("b")),
  )
  expect not is_allowed_after(withdrawn, state => state.removals.remove("aurora"))
}

test "a download can be removed, but not changed" {
  id = DownloadId("first")
  expect is_allowed(state => state.downloads.remove(id))
  expect not is_allowed(state => {
    _ = state.downloads.update(id, download => { download.size += 1 })
  })
}

test "a purchase stays marked as revoked while any of its downloads has a row" {
  var revoked = with_downloads(2)
  expect revoked.revoke("ann", "aurora") == 2
  expect is_allowed_after(revoked, state => { _ = state.clear_revoked(9) })
  expect not is_allowed_after(revoked, state => {
    state.remove_download(DownloadId(each("first", "2")))
    state.revoked.remove(DownloadId("first"))
  })
}

test "a download from before scripts were executable is used again only if it has no script" {
  (path, expected) = each(("site.css", "old"), ("install.sh", "new"))
  var state = State {}
  state.set_details("ann", "aurora", Details())
  _ = state.publish("aurora", stub_edition(path))
  id = state.begin("ann", "aurora", DownloadId("old"))
  _ = state.downloads.update(id, download => { download.modes = :all_plain })

  for new_id in ["new", "retried"] {
    expect state.begin("ann", "aurora", DownloadId(new_id)) == DownloadId(expected)
  }

  expect state.download(id).modes == :all_plain
}

test "revoked downloads are cleared away in batches of any size, and a new purchase's are kept" {
  var state = with_downloads(9)
  expect state.revoke("ann", "aurora") == 9
  state.set_details("ann", "aurora", Details())
  _ = state.begin("ann", "aurora", DownloadId("new"))

  limit = each(1, 4, 8, 9)
  loop {
    expect state.downloads.all().keys().filter(id => state.has_download(id)) == [DownloadId("new")]
    batch = state.clear_revoked(limit)
    expect batch.ids.size <= limit + 1
    if batch.is_last { break }
  }

  expect state.downloads.all().keys() == [DownloadId("new")]
  expect state.revoked.size() + state.purchase_firsts.size() + state.download_firsts.size() == 0
}

test "a withdrawn edition is cleared away in batches of any size, and nothing else is" {
  var state = with_downloads(2)
  for n in 0..8 {
    state.set_details("buyer-{n}", "aurora", Details())
    _ = state.begin("buyer-{n}", "aurora", DownloadId("{n}-of-2"))
  }

  expect state.withdraw(("aurora", 2)) == 9
  var from = DownloadId("")
  limit = each(1, 4, 9, 10)
  loop {
    batch = state.clear_withdrawn(from, limit)
    expect batch.ids.size <= limit
    if batch.is_last { break }
    from = batch.ids[limit - 1]
  }

  state.forget_packs("aurora", Set.of(state.packs_to_clear("aurora")))
  expect state.downloads.all().keys() == [DownloadId("first")] and state.download_firsts.size() == 0
  expect state.editions.all().keys() == [("aurora", 1)] and state.bundles_to_clear().is_empty()
}

test "a download that has ended isn't counted again while it waits to be cleared away" {
  var state = with_downloads(3)
  expect state.withdraw(("aurora", 2)) == 1
  expect state.revoke("ann", "aurora") == 2
  expect state.withdraw(("aurora", 3)) == 0
  expect state.cancel(DownloadId("first")) fails Rejection.missing
}
