// Works out the outline of a download from what was saved when it began. That takes time for each
// file, so the latest results are kept, and a buyer's connections all share one. A download never
// changes, so they can't go stale, but only the store knows whether it has ended.
import lru
import ./copies { Outline }
import ./desk
import ./editions { Edition }
import ./estimates
import ./full_copy
import ./packs { Pack }
import ./state { Download, DownloadId }
import ./rejection { Rejection }
import ./shortage

// All that's needed to serve a copy. The last three fields say which copy, and are only for proofs.
pub type Description {
  pub readonly outline: Outline,
  pub readonly pack: Frozen<Pack>,
  // About how much memory it shares with the store.
  pub readonly edition_memory: Size,
  pub readonly details_memory: Size,
  pub readonly id: ProofOnly<DownloadId>,
  pub readonly download: ProofOnly<Download>,
  pub readonly edition: ProofOnly<Edition>,
}
  claim @outline.size == @download.size and @outline.crc == @download.crc
  claim @pack == @edition.pack
  claim every pack: [u8] {
    if @edition.suits(pack) {
      @outline.suits(pack)
        and @outline.in_full(pack)
          == full_copy.built(@edition.files, @download.details, @download.modes, pack)
    }
  }

// The buyer's copy, built in full.
pub spec fn Description.in_full(self, pack: [u8]) -> [u8] {
  full_copy.built(@edition.files, @download.details, @download.modes, pack)
}

pub port Descriptions {
  get(id: DownloadId) -> Frozen<Description>?
    claim if result is some(description) { description.id == id }

  put(id: DownloadId, take description: Frozen<Description>, memory: Size)
    proved require description.id == id

  evict_for(memory: Size)  // Drops some of the oldest, to make way for one of this size.
  remove(id: DownloadId)
  weight() -> Size
  clear()
  peak() -> Size  // The most that it has weighed since `forget_peak`.
  forget_peak()
}

pub shared type Cache { recent: lru.Lru<DownloadId, Frozen<Description>>, peak: Size = 0 }
  // A description is only ever kept under its own download's id.
  claim every entry in @recent.entries { entry.value.id == entry.key }
  claim lru.is_well_formed(@recent)
  // The estimates of what's kept add up to 128 MiB at most. test/cache_memory.py checks them.
  claim lru.is_within_limits(@recent) and @recent.max_weight <= 128 << 20

pub fn Cache.new() -> Cache {
  Cache { recent: lru.Lru.new(max_entries: 10_000, max_weight: 128 << 20) }
}

pub Cache is Descriptions {
  fn get(edit self, id: DownloadId) -> Frozen<Description>? { @recent.get(id) }

  fn put(edit self, id: DownloadId, take description: Frozen<Description>, memory: Size) {
    _ = @recent.put(id, description, weight: memory)
    @peak = max(@peak, @weight())
  }

  fn evict_for(edit self, memory: Size) { @recent.shrink_before_put(memory, min_weight: 1 << 20) }

  fn remove(edit self, id: DownloadId) { @recent.remove(id) }

  fn weight(self) -> Size { @recent.max_weight - @recent.free_weight }

  fn clear(edit self) { @recent.clear() }

  fn peak(self) -> Size { @peak }

  fn forget_peak(edit self) { @peak = 0 }
}

pub fn of(id: DownloadId) -> Frozen<Description> {
  claim if succeeds { result.id == id }

  // What's described is the download that's saved under this id, with its own edition.
  claim before describe(described, download, edition) {
    any desk.saved returned saved {
      identical(saved.served(described), some(download))
        and identical(saved.editions.row(download.edition), some(edition))
    }
  }

  saved = desk.saved()
  if not saved.has_download(id) { fail Rejection.missing }
  if Descriptions.get(id) is some(description) { return description }
  download = saved.download(id)
  edition = saved.editions.get(download.edition) else panic("a download ends with its edition")
  description = Frozen.of(describe(id, download, edition))
  memory = estimates.of_outline(description.outline)
  if shortage.is_short_for_cache() { Descriptions.evict_for(memory) }
  Descriptions.put(id, description, memory)
  description
}

fn describe(id: DownloadId, download: Download, edition: Edition) -> Description {
  claim if succeeds {
    result.id == id and identical(result.download, download) and identical(result.edition, edition)
  }

  outline = copies.describe(edition.files, download.details, download.modes)

  // Only a build that lays out copies differently could cause this, and it mustn't serve the rest
  // of a download that another began.
  if outline.size != download.size or outline.crc != download.crc {
    panic("a download isn't the file that it was when it began")
  }

  Description {
    outline,
    pack: edition.pack,
    edition_memory: estimates.of_edition(edition),
    details_memory: estimates.of_details(download.details),
    id: proof_only(id),
    download: proof_only(download),
    edition: proof_only(edition),
  }
}
