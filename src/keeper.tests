import sim
import system { FakeDisk }
import ./descriptions { Descriptions }
import ./details { Details }
import ./editions { stub_edition }
import ./pins { Pins }
import ./state { DownloadId }

with Fs, Disk, FileInfo, FileControl = FakeDisk.new()

with Desk = desk.Contents(), Descriptions = descriptions.Cache(), Pins = pins.Held()

fn with_keeper(clients: concurrent fn()) {
  _ = tasks.all(
    () => run("data", "data/packs"),
    () => {
      clients()
      Desk.close()
    },
  )
}

// Each buyer's license has its own length, so a reply that's meant for another shows.
fn sell_and_cancel(number: Size) {
  var details = Details()
  details.add("license", List.filled(number, u8('x')))
  buyer: details.Name = "buyer-{number}"
  expect desk.submit(:set_details(buyer, "t", details)) == "OK"
  reply = desk.submit(:begin(buyer, "t"))
  ["OK", word, size, _] = reply.words().list() else panic("the reply has no id")
  id = DownloadId(word)
  expect size == "{100 + number}" and desk.saved().has_download(id)
  expect desk.submit(:cancel(id)) == "OK"
  expect not desk.saved().has_download(id)
  expect desk.submit(:cancel(id)) fails Rejection.missing
}

test "whenever the store is opened again, each order is done once and gets its own reply" {
  edition = stub_edition("a", [:insert("license")])
  simulate(only: [], () => with_keeper(() => {
    expect desk.submit(:publish("t", edition)) == "OK 1"
    tasks.each_index(4, i => {
      if i > 0 { return sell_and_cancel(i) }
      for _ in 0..3 {
        for _ in 0..Sim.below(20) { _ = tasks.yield_now() }
        Desk.reopen()
        _ = desk.saved()
      }
    })

    expect desk.submit(:publish("t", edition)) == "OK 2"
  }))
}
