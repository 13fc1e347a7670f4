// Records which downloads a purchase began, so that REVOKE can end them all at once.
//
// A buyer and a bundle can't stand for a purchase, since it may be revoked and then bought again
// while its old downloads still have rows. So a purchase takes the id of its first download as its
// own, and keeps it even once that download has ended. Three of the state's tables use that id:
// - `purchase_firsts` has it for each purchase that has begun more than one download.
// - `download_firsts` has it for each download but the first, and its index finds a purchase's.
// - `revoked` has it from a REVOKE until all of that purchase's downloads are cleared away.
//
// So a purchase that has one download, as most do, needs no further row. The first two are tables
// and not fields, which would have made a full server's rows too large to fit after an upgrade.
part of state

type PurchaseId = DownloadId

// It's none until the purchase has begun a download. With no row, its latest download is its first.
// Earlier builds recorded nothing, so the last download that they began counts as the first too.
fn State.purchase_id(self, buyer: Name, bundle: Name) -> PurchaseId? {
  @purchase_firsts.get((buyer, bundle)) else @purchases.get((buyer, bundle))?.latest_download
}

// The purchase that began this download. With no row, the download is that purchase's first.
fn State.purchase_id_of(self, id: DownloadId) -> PurchaseId { @download_firsts.get(id) else id }

// Call it before the new download becomes the purchase's latest.
fn State.link_to_purchase(edit self, new_id: DownloadId, buyer: Name, bundle: Name) {
  purchase = @purchase_id(buyer, bundle) else return
  @purchase_firsts.put((buyer, bundle), purchase)
  @download_firsts.insert(new_id, purchase)
}

// Whether any row is left of the purchase's downloads.
fn State.has_rows_of(self, purchase: PurchaseId) -> Bool {
  @downloads.has(purchase) or @download_firsts.count_by(it => it.first, purchase) > 0
}
