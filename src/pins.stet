// Keeps track of the editions and details that transfers hold. They share them with the store, but
// once that has been read again, they have them to themselves.
import ./descriptions { Description }

pub shared port Pins = Held { add, remove, begin_era, memory }

// Transfers of one edition share it, unless the store was read again between their starts.
type Hold { era: Int, description: Frozen<Description> }

pub type Held { era: Int = 0, last_number: Int = 0, holds: Map<Int, Hold> = Map() }

pub fn Held.new() -> Held { Held {} }

fn Held.add(edit self, description: Frozen<Description>) -> Int {
  @last_number += 1
  @holds[@last_number] = Hold { era: @era, description }
  @last_number
}

fn Held.remove(edit self, number: Int) { _ = @holds.swap_remove(number) }

// Call it whenever the store is read again.
pub fn Held.begin_era(edit self) { @era += 1 }

// About how much memory they hold in all.
pub fn Held.memory(self) -> Size {
  var total: Size = 0, editions = Set<(Int, Text)>()
  for _, hold in @holds {
    total += hold.description.details_memory
    if editions.add((hold.era, hold.description.pack.name)) {
      total += hold.description.edition_memory
    }
  }

  total
}

// The description counts until this is dropped.
pub unique type Pin { number: Int } cleanup Pins.remove(number)

pub fn Pin.new(description: Frozen<Description>) -> Pin { Pin { number: Pins.add(description) } }
