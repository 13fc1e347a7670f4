import sim
import tasks
import ./details { Details }
import ./editions { stub_edition }
import ./modes { Modes }

fn edition() -> Edition { stub_edition("install.sh", [:insert("license")]) }

fn download_for(license: Str) -> Download {
  var details = Details()
  details.add("license", copy license.bytes)
  modes = Modes.executable_scripts
  outline = copies.describe(edition().files, details, modes)
  Download { edition: ("aurora", 1), details, size: outline.size, crc: outline.crc, modes }
}

fn is_served(download: Download) -> Bool {
  _ = tasks.isolated(() => describe(DownloadId("id"), download, edition()).outline.size) catch _ {
    return false
  }

  true
}

test "a download is served only if it has both the size and the CRC that it began with" {
  sim.allow_panics(4)
  ann = download_for("Ann")
  expect is_served(ann)
  expect not is_served(Download { ..ann, details: download_for("Bob").details })
  expect not is_served(Download { ..ann, size: ann.size + 1 })
  expect not is_served(Download { ..ann, details: download_for("Annabel").details })
  expect not is_served(Download { ..ann, modes: :all_plain })
}
