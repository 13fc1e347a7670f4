// What makes a copy personal: a buyer's license text and chosen options.
import server/store
import ./rejection { Rejection }

const max_fields = 256
pub const max_details_size = 1 << 20

// The name of a buyer, a bundle or a field.
pub type Name = Text where is_name(it)

fn is_name(text: Str) -> Bool {
  1 <= text.size <= 64
    and text.bytes.all(c => c is 'a'..='z' | 'A'..='Z' | '0'..='9' | '-' | '_' | '.')
}

// A download's description shares the values with the store.
pub type Details { pub readonly fields: Map<Name, Frozen<List<u8>>> = Map() }

pub Details is store.Row

pub fn Details.new() -> Details { Details {} }

// The number of bytes in all of the values.
pub fn Details.size(self) -> Size {
  var total = 0
  for _, value in @fields { total += value.size }
  total
}

// Fails unless a field with this name and size can be added. Ask before reading its value.
pub fn Details.check_room(self, name: Name, size: Int) {
  if @fields.has(name) { fail Rejection.duplicate }
  if @fields.size >= max_fields or size > max_details_size - @size() { fail Rejection.large }
}

pub fn Details.add(edit self, name: Name, take value: List<u8>) {
  claim if succeeds {
    not (old @fields).has(name) and @fields.get(name)?.value == old value
  }

  claim every other: Name {
    other == name or @fields.get(other) == (old @fields).get(other)
  }

  @check_room(name, value.size)
  @fields[name] = Frozen.of(value)
}
