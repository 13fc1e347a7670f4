// The saved data, and the rules that every change to it has to follow.
part endings, purchase_ids

import crc { crc32_of }
import server/saved_state
import server/store
import ./copies
import ./details { Details, Name }
import ./editions { Edition, files_suit }
import ./estimates
import ./full_copy
import ./modes { Modes }
import ./rejection { Rejection }

// A bundle, and the number of one of its editions. They count from 1.
pub type EditionKey = (Name, Int)

// Whoever knows a download's id can read it, so it's random.
pub type DownloadId = distinct Text

// One buyer's right to one bundle.
pub data Purchase { details: Details, latest_download: DownloadId? }

// All that's kept of a copy. It has its own details, so it doesn't depend on the purchase.
pub data Download {
  edition: EditionKey,
  details: Details,
  size: Size,
  crc: u32,
  modes: Modes = :all_plain,  // The default is for rows that were saved without this field.
}

// Whether the download's size and CRC are those of its copy, built in full from this edition.
pub spec fn Download.totals_match(self, edition: Edition) -> Bool {
  every pack: [u8] {
    if files_suit(edition.files, pack) {
      whole = full_copy.built(edition.files, @details, @modes, pack)
      @size == whole.size and @crc == crc32_of(0, whole)
    }
  }
}

// What's kept of the editions that have been removed from one bundle.
data Removals {
  highest: Int = 0,        // No number up to this one is given again.
  packs: List<Text> = [],  // The names of their packs, until those have been cleared away.
}

pub type State {
  pub readonly editions: store.Table<EditionKey, Edition> = store.Table(),
  // The key is the buyer and the bundle.
  pub readonly purchases: store.Table<(Name, Name), Purchase> = store.Table(),
  // A row here may have ended and not been cleared away yet, so ask `has_download`.
  pub readonly downloads: store.Table<DownloadId, Download> = store.Table(),

  // In these three, the id of a purchase's first download stands for the purchase, as
  // purchase_ids.stet explains.
  purchase_firsts: store.Table<(Name, Name), DownloadId> = store.Table(),
  download_firsts: store.Table<DownloadId, DownloadId, store.InMemory, ByFirst> = store.Table(),
  pub readonly revoked: store.Table<DownloadId, ()> = store.Table(),

  removals: store.Table<Name, Removals> = store.Table(),
}

data ByFirst { first: store.Index<DownloadId> }

ByFirst is store.Indexes<DownloadId, DownloadId> {
  fn add_keys(edit self, _id: DownloadId, first: DownloadId) { @first.add(first) }
}

pub State is store.Tables

pub const database = saved_state.Database<State>.new()

pub State is saved_state.Stored {
  // This runs after every change, and nothing is saved if a rule is broken.
  fn rules(before: State, after: State, edit tx: saved_state.Tx) {
    editions_are_fixed = after.editions.all_changes(
      before.editions,
      (key, old_row, new_row) => match (old_row, new_row) {
        (none, _) => key.1 > before.highest_removed(key.0)
        (some(_), none) => key.1 <= after.highest_removed(key.0)
        (some(_), some(_)) => false
      },
    )
    kept_editions_are_fixed =
      tx.keeps_rule("a number never means another edition", editions_are_fixed)
    proved require kept_editions_are_fixed

    numbers_stay_spent = after.removals.all_changes(
      before.removals,
      (bundle, _, _) => after.highest_removed(bundle) >= before.highest_removed(bundle),
    )
    kept_numbers_stay_spent = tx.keeps_rule("a removed number stays spent", numbers_stay_spent)
    proved require kept_numbers_stay_spent

    downloads_are_fixed = after.downloads.all_changes(
      before.downloads,
      (_, old_row, new_row) => old_row is none or new_row is none,
    )
    kept_downloads_are_fixed = tx.keeps_rule("a download is never changed", downloads_are_fixed)
    proved require kept_downloads_are_fixed

    revoked_stay_ended = after.revoked.all_changes(
      before.revoked,
      (purchase, _, mark) => mark is not none or not after.has_rows_of(purchase),
    )
    kept_revoked_stay_ended = tx.keeps_rule("a revoked download stays ended", revoked_stay_ended)
    proved require kept_revoked_stay_ended

    if not tx.skips_proof {
      proved require if before.is_valid() { after.is_valid() }

      // No change brings back a download that has ended, or moves one to another purchase.
      proved require if before.is_valid() {
        every id: DownloadId {
          if before.downloads.row(id) is not none and after.served(id) is not none {
            before.served(id) is not none and after.purchase_id_of(id) == before.purchase_id_of(id)
          }
        }
      }
    }
  }
}

// The size and the CRC that BEGIN and STAT announce are true. If a download's edition has no row,
// its number can't be given again.
spec fn State.is_valid(self) -> Bool {
  every id: DownloadId {
    if @downloads.row(id) is some(download) {
      match @editions.row(download.edition) {
        some(edition) => download.totals_match(edition)
        none => download.edition.1 <= @highest_removed(download.edition.0)
      }
    } else {
      @download_firsts.row(id) is none
    }
  }
}

pub proof fn new_state_is_valid() { claim State {}.is_valid() }

fn State.highest_removed(self, bundle: Name) -> Int {
  @removals.read(bundle, removals => removals.highest) else 0
}

// Whether this is the highest-numbered edition that's left of its bundle.
spec fn State.is_latest(self, key: EditionKey) -> Bool {
  @editions.has(key) and every number: Int { number <= key.1 or not @editions.has((key.0, number)) }
}

fn State.latest_number(self, bundle: Name) -> Int? {
  claim match result {
    some(number) => @is_latest((bundle, number))
    none => every number: Int { not @editions.has((bundle, number)) }
  }

  @editions.all().under(bundle).reversed().limit(1).keys().first()?.1
}

// `set_details` claims that these are the details that were set last.
spec fn State.present_details(self, buyer: Name, bundle: Name) -> Details? {
  @purchases.row((buyer, bundle))?.details
}

spec fn State.latest_download(self, buyer: Name, bundle: Name) -> DownloadId? {
  @purchases.row((buyer, bundle))?.latest_download
}

// The download that's served under this id.
pub spec fn State.served(self, id: DownloadId) -> Download? {
  download = try @downloads.row(id)
  if @editions.has(download.edition) and @revoked.row(@purchase_id_of(id)) is none {
    download
  } else {
    none
  }
}

// Whether both states serve the same downloads.
pub spec fn State.serves_same(self, other: State) -> Bool {
  every id: DownloadId { identical(@served(id), other.served(id)) }
}

// Adds an edition of the bundle, and returns its number.
pub fn State.publish(edit self, bundle: Name, take edition: Edition) -> Int {
  claim @is_latest((bundle, result)) and @editions.row((bundle, result)) == old edition
  claim result > (old self).highest_removed(bundle)
  claim @editions.differs_only_at(old @editions, (bundle, result))
  claim identical(self, State { ..old self, editions: @editions })

  number = max(@latest_number(bundle) else 0, @highest_removed(bundle)) + 1
  @editions.insert((bundle, number), edition)
  number
}

pub fn State.pack_names(self) -> Set<Text> {
  claim every key: EditionKey {
    if @editions.row(key) is some(edition) { result.has(edition.pack.name) }
  }

  var names = Set<Text>()
  for row in @editions.all() { names.add(row.value().pack.name) }
  names
}

pub fn State.set_details(edit self, buyer: Name, bundle: Name, take details: Details) {
  claim identical(@present_details(buyer, bundle), some(old details))
  claim @latest_download(buyer, bundle) == (old self).latest_download(buyer, bundle)
  claim @purchase_id(buyer, bundle) == (old self).purchase_id(buyer, bundle)
  claim @purchases.differs_only_at(old @purchases, (buyer, bundle))
  claim identical(self, State { ..old self, purchases: @purchases })

  latest_download = @purchases.get((buyer, bundle))?.latest_download
  @purchases.put((buyer, bundle), Purchase { details, latest_download })
}

// Begins a download of the bundle's latest edition with the buyer's present details, and returns
// its id. If the buyer's last download is of just that copy and hasn't ended, it's used again,
// so a retry saves nothing.
pub fn State.begin(edit self, buyer: Name, bundle: Name, new_id: DownloadId) -> DownloadId {
  claim if succeeds {
    @downloads.row(result) is some(download)
      and download.details == (old self).present_details(buyer, bundle)
      and download.edition.0 == bundle
      and (old self).is_latest(download.edition)
  }

  // Its scripts are executable, even if the buyer's last download is from before any were.
  claim if succeeds {
    @downloads.row(result) is some(download)
      and @editions.row(download.edition) is some(edition)
      and (download.modes is :executable_scripts
        or every file in edition.files { not full_copy.is_script(file.path) })
  }

  // A buyer is never handed the id of someone else's download.
  claim if succeeds {
    result == (old self).latest_download(buyer, bundle)
      or (result == new_id and (old @downloads).row(new_id) is none)
  }

  // A new download is one that revoking this purchase would end, along with its earlier ones.
  claim if succeeds
      and (old self).is_valid()
      and result != (old self).latest_download(buyer, bundle) {
    @purchase_id_of(result) == @purchase_id(buyer, bundle)
  }

  claim if (old self).purchase_id(buyer, bundle) is some(id) { @purchase_id(buyer, bundle) == id }

  claim if succeeds {
    every id: DownloadId {
      id == result or identical(@served(id), (old self).served(id))
    }
  }

  claim if succeeds { @latest_download(buyer, bundle) == result }
  claim identical(@present_details(buyer, bundle), (old self).present_details(buyer, bundle))
  claim identical(@purchases, old @purchases)
    or @purchases.differs_only_at(old @purchases, (buyer, bundle))
  claim identical(@purchase_firsts, old @purchase_firsts)
    or @purchase_firsts.differs_only_at(old @purchase_firsts, (buyer, bundle))
  claim identical(@editions, old @editions)

  purchase = @purchases.get((buyer, bundle)) else fail Rejection.missing
  key: EditionKey = (bundle, @latest_number(bundle) else fail Rejection.missing)
  if purchase.latest_download is some(id) and @has_download(id) {
    latest = @download(id)
    if latest.edition == key
        and latest.details == purchase.details
        and @editions.read(key, edition => latest.modes.covers_scripts(edition.files)) == true {
      return id
    }
  }

  modes = Modes.executable_scripts
  outline = @editions.read(key, edition => copies.describe(edition.files, purchase.details, modes))
    else fail Rejection.missing
  download = Download {
    edition: key,
    details: purchase.details,
    size: outline.size,
    crc: outline.crc,
    modes,
  }

  @link_to_purchase(new_id, buyer, bundle)
  @downloads.insert(new_id, download)
  @purchases.put((buyer, bundle), Purchase { ..purchase, latest_download: new_id })
  new_id
}

// Whether the download has begun, and hasn't ended.
pub fn State.has_download(self, id: DownloadId) -> Bool {
  claim result == (@served(id) is not none)

  @downloads.read(id, download => @editions.has(download.edition)) == true
    and not @revoked.has(@purchase_id_of(id))
}

pub fn State.download(self, id: DownloadId) -> Download {
  claim if succeeds { identical(@served(id), some(result)) } else { @served(id) is none }

  if not @has_download(id) { fail Rejection.missing }
  @downloads.get(id) else fail Rejection.missing
}

// About how much memory this change has freed so far. `before` is the state that it began with.
pub fn State.freed_since(self, before: State) -> Size {
  editions = sum_old_rows(@editions, before.editions, (edition, _) => estimates.of_edition(edition))
  downloads =
    sum_old_rows(@downloads, before.downloads, (download, _) => estimates.of_row(download.details))
  purchases = sum_old_rows(@purchases, before.purchases, (purchase, new_row) => {
    if new_row?.details == purchase.details { 0 } else { estimates.of_row(purchase.details) }
  })

  editions + downloads + purchases
}

// Adds up `amount` for each row that this change has edited or removed, given the old row and any
// new one.
fn sum_old_rows<K: store.SavedKey, V: Copy + Owned + Equal>(
  after: store.Table<K, V>,
  before: store.Table<K, V>,
  amount: fn(V, V?) -> Size,
) -> Size {
  // A table has no loop over just a change's rows. `all_changes` is meant for testing a rule on
  // them, so it visits each once only if the rule is always true.
  var total: Size = 0
  _ = after.all_changes(before, (_, old_row, new_row) => {
    if old_row is some(row) { total += amount(row, new_row) }
    true
  })

  total
}
