// Ends downloads and removes editions, and clears away what has ended.
part of state

pub fn State.cancel(edit self, id: DownloadId) {
  claim succeeds == ((old self).served(id) is not none)
  claim @served(id) is none
  claim every other: DownloadId {
    other == id or identical(@served(other), (old self).served(other))
  }

  claim identical(self, State {
    ..old self,
    downloads: @downloads,
    download_firsts: @download_firsts,
  })

  if not @has_download(id) { fail Rejection.missing }
  @remove_download(id)
}

fn State.remove_download(edit self, id: DownloadId) {
  @downloads.remove(id)
  @download_firsts.remove(id)
}

// Removes the purchase and ends its downloads. Returns how many hadn't ended already.
pub fn State.revoke(edit self, buyer: Name, bundle: Name) -> Int {
  claim succeeds == ((old self).present_details(buyer, bundle) is not none)
  claim if succeeds {
    @present_details(buyer, bundle) is none
      and @purchase_id(buyer, bundle) is none
      and @purchases.differs_only_at(old @purchases, (buyer, bundle))
      and @purchase_firsts.differs_only_at(old @purchase_firsts, (buyer, bundle))
  }

  claim identical(@editions, old @editions)
  claim every id: DownloadId {
    if succeeds and (old self).purchase_id_of(id) == (old self).purchase_id(buyer, bundle) {
      @served(id) is none
    } else {
      identical(@served(id), (old self).served(id))
    }
  }

  if not @purchases.has((buyer, bundle)) { fail Rejection.missing }
  purchase_id = @purchase_id(buyer, bundle)
  @purchases.remove((buyer, bundle))
  @purchase_firsts.remove((buyer, bundle))

  // The first download has the purchase's own id, and only the later ones are in the index.
  purchase = purchase_id else return 0
  var count = if @has_download(purchase) { 1 } else { 0 }
  for row in @download_firsts.all_with_key(it => it.first, purchase) {
    if @has_download(row.key()) { count += 1 }
  }

  @revoked.put(purchase, ())
  count
}

// Removes the edition, which ends its downloads. Returns how many hadn't ended already.
pub fn State.withdraw(edit self, key: EditionKey) -> Int {
  claim succeeds == (old @editions).has(key)
  claim identical(self, State { ..old self, editions: @editions, removals: @removals })
  claim @editions.row(key) is none
  claim every other: EditionKey {
    other == key or identical(@editions.row(other), (old @editions).row(other))
  }

  claim @records_removals(old self)
  claim every id: DownloadId {
    if (old self).served(id)?.edition == key {
      @served(id) is none
    } else {
      identical(@served(id), (old self).served(id))
    }
  }

  if not @editions.has(key) { fail Rejection.missing }

  // An index would be quicker, but a full server has no memory to build one after an upgrade.
  var count = 0
  for row in @downloads.all() {
    if row.value().edition == key and @has_download(row.key()) { count += 1 }
  }

  @remove_editions(key.0, [key.1])
  count
}

// Removes each edition that has no download left, except the latest. Returns how many there were.
pub fn State.prune(edit self, bundle: Name) -> Int {
  claim fails == every number: Int { not (old @editions).has((bundle, number)) }
  claim identical(self, State { ..old self, editions: @editions, removals: @removals })
  claim @serves_same(old self) and @records_removals(old self)
  claim every key: EditionKey {
    if key.0 != bundle or (old self).is_latest(key) or (old self).is_in_use(key) {
      identical(@editions.row(key), (old @editions).row(key))
    } else {
      @editions.row(key) is none
    }
  }

  latest = @latest_number(bundle) else fail Rejection.missing
  in_use = @numbers_in_use(bundle)
  var unused = List<Int>()
  for row in @editions.all().under(bundle) {
    invariant every number: Int {
      unused.has(number)
        == (@editions.has((bundle, number))
          and _rest.rows_left().get((bundle, number)) is none
          and number != latest
          and not in_use.has(number))
    }

    number = row.key().1
    if number != latest and not in_use.has(number) { unused.push(number) }
  }

  @remove_editions(bundle, unused)
  unused.size
}

spec fn State.is_in_use(self, key: EditionKey) -> Bool {
  any id: DownloadId { @served(id)?.edition == key }
}

fn State.numbers_in_use(self, bundle: Name) -> Set<Int> {
  claim every number: Int { result.has(number) == @is_in_use((bundle, number)) }

  var numbers = Set<Int>()
  for row in @downloads.all() {
    invariant every id: DownloadId {
      if @served(id) is some(download) and download.edition.0 == bundle {
        numbers.has(download.edition.1) or _rest.rows_left().get(id) is not none
      }
    }

    edition = row.value().edition
    if edition.0 == bundle and not numbers.has(edition.1) and @has_download(row.key()) {
      _ = numbers.add(edition.1)
    }
  }

  numbers
}

spec fn State.records_removals(self, before: State) -> Bool {
  @records_each_removal(before) and @records_nothing_else(before)
}

// Whether each edition that has gone has its number spent, and its pack among those to delete.
spec fn State.records_each_removal(self, before: State) -> Bool {
  every key: EditionKey {
    if before.editions.row(key) is some(edition) and @editions.row(key) is none {
      key.1 <= @highest_removed(key.0) and @packs_to_clear(key.0).has(edition.pack.name)
    }
  }
}

// Whether no number has been freed, and each further pack to delete is of an edition that has gone.
spec fn State.records_nothing_else(self, before: State) -> Bool {
  every bundle: Name {
    @highest_removed(bundle) >= before.highest_removed(bundle)
      and every name in @packs_to_clear(bundle) {
        before.packs_to_clear(bundle).has(name) or @has_removed_pack(before, bundle, name)
      }
  }
}

spec fn State.has_removed_pack(self, before: State, bundle: Name, name: Text) -> Bool {
  any number: Int {
    before.editions.row((bundle, number))?.pack.name == name
      and @editions.row((bundle, number)) is none
  }
}

// A full store refuses a change that only adds data, so these rows can't just be marked.
fn State.remove_editions(edit self, bundle: Name, numbers: [Int]) {
  claim identical(self, State { ..old self, editions: @editions, removals: @removals })
  claim @records_removals(old self)
  claim every key: EditionKey {
    if key.0 == bundle and numbers.has(key.1) {
      @editions.row(key) is none
    } else {
      identical(@editions.row(key), (old @editions).row(key))
    }
  }

  names = numbers.map(number => {
    @editions.read((bundle, number), edition => edition.pack.name)
      else panic("only an edition that's there is removed")
  })

  earlier = @removals.get(bundle) else Removals {}
  highest = max(earlier.highest, numbers.max() else return)
  @removals.put(bundle, Removals { highest, packs: earlier.packs + names })
  for number in numbers { @editions.remove((bundle, number)) }
}

// ## Clearing away what has ended

// The downloads that one change cleared away, and whether that finished the job.
pub data Batch { ids: List<DownloadId>, is_last: Bool }

// Removes the rows of about `limit` downloads whose purchases were revoked.
pub fn State.clear_revoked(edit self, limit: Size) -> Batch {
  claim @serves_same(old self)
  claim identical(@editions, old @editions) and identical(@purchases, old @purchases)

  var ids = List<DownloadId>()
  for purchase in @revoked.all().limit(limit).keys() {
    later = @download_firsts.all_with_key(it => it.first, purchase).limit(limit - ids.size).keys()
    for id in [purchase] + later {
      @clear_download(id)
      ids.push(id)
    }

    if @has_rows_of(purchase) { break }
    @revoked.remove(purchase)
  }

  Batch { ids, is_last: @revoked.size() == 0 }
}

// Removes the rows of up to `limit` downloads whose editions were removed, from this id on.
pub fn State.clear_withdrawn(edit self, from: DownloadId, limit: Size) -> Batch {
  claim @serves_same(old self)
  claim identical(self, State {
    ..old self,
    downloads: @downloads,
    download_firsts: @download_firsts,
  })

  var ids = List<DownloadId>()
  for row in @downloads.all().from(from) {
    if not @editions.has(row.value().edition) { ids.push(row.key()) }
    if ids.size == limit { break }
  }

  for id in ids { @clear_download(id) }
  Batch { ids, is_last: ids.size < limit }
}

fn State.clear_download(edit self, id: DownloadId) {
  if @has_download(id) { panic("only a download that has ended is cleared away") }
  @remove_download(id)
}

pub fn State.bundles_to_clear(self) -> List<Name> {
  var bundles = List<Name>()
  for row in @removals.all() {
    if not row.value().packs.is_empty() { bundles.push(row.key()) }
  }

  bundles
}

// The packs of the bundle's removed editions that may still be on the disk.
pub fn State.packs_to_clear(self, bundle: Name) -> List<Text> {
  @removals.get(bundle)?.packs else []
}

// Nothing then records that these packs were this store's, so delete them first.
pub fn State.forget_packs(edit self, bundle: Name, names: Set<Text>) {
  claim identical(self, State { ..old self, removals: @removals })

  _ = @removals.update(bundle, removals => removals.packs.retain(name => not names.has(name)))
}
