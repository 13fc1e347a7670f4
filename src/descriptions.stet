// Works out the spans of a download from what was saved when it began. That takes time for each
// file, so the latest results are kept, and a buyer's connections all share one. A download never
// changes, so they can't go stale.
import lru
import ./copies
import ./editions { Edition }
import ./layout { Layout }
import ./packs { Pack }
import ./state { database, Download, DownloadId }

// All that's needed to serve a copy.
pub data Description { layout: Layout, pack: Pack }

pub shared port Descriptions = Cache { get, put }

pub type Cache { recent: lru.Lru<DownloadId, Frozen<Description>> }

pub fn Cache.new() -> Cache {
  Cache { recent: lru.Lru.new(max_entries: 10_000, max_weight: 128 << 20) }
}

fn Cache.get(edit self, id: DownloadId) -> Frozen<Description>? { @recent.get(id) }

fn Cache.put(edit self, id: DownloadId, take description: Frozen<Description>, memory: Size) {
  _ = @recent.put(id, description, weight: memory)
}

pub fn of(id: DownloadId) -> Frozen<Description> {
  if Descriptions.get(id) is some(description) { return description }
  saved = database.state()
  download = saved.download(id)
  edition = saved.editions.get(download.edition) else panic("editions are never removed")
  description = Frozen.of(describe(download, edition))
  Descriptions.put(id, description, estimated_memory(download, edition))
  description
}

fn describe(download: Download, edition: Edition) -> Description {
  layout = copies.describe(edition.files, download.details)

  // Only a build that lays out copies differently could cause this, and it mustn't serve the rest
  // of a download that another began.
  if layout.size != download.size or layout.crc != download.crc {
    panic("a download isn't the file that it was when it began")
  }

  Description { layout, pack: edition.pack }
}

// Each file has two ZIP records, and each part has a span.
fn estimated_memory(download: Download, edition: Edition) -> Size {
  edition.files.sum(file => 400 + 3 * file.path.size + 100 * file.parts.size)
    + 4 * edition.pack.running_crcs.size
    + 100 * download.details.fields.size
    + download.details.size()
}
