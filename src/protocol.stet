// Parses the lines that a client sends. README.md has the protocol.
import ./details { Details, Name }
import ./editions { Edition, FilePath }
import ./rejection { Rejection }
import ./state { DownloadId }

pub const max_line_size = 1_024

pub type Request = auth(token: Text) | manage(FirstLine) | query(Query)

// A command, with all that was sent for it. Only the marketplace may give one.
pub type Order =
  | publish(bundle: Name, edition: Edition)
  | set_details(buyer: Name, bundle: Name, details: Details)
  | begin(buyer: Name, bundle: Name)
  | cancel(DownloadId)
  | revoke(buyer: Name, bundle: Name)
  | withdraw(bundle: Name, number: Int)
  | prune(bundle: Name)

// How a command begins. PUBLISH and DETAILS have more lines, and any other is whole already.
pub type FirstLine =
  | publish(bundle: Name)
  | set_details(buyer: Name, bundle: Name)
  | whole(OneLineOrder)

type OneLineOrder = Order where it is not :publish(_, _) | :set_details(_, _, _)

pub fn FirstLine.adds_data(self) -> Bool {
  self is :publish(_) | :set_details(_, _) | :whole(:begin(_, _))
}

pub data Range { offset: Size, size: Size }

// What anyone who has a download's id may ask for.
pub type Query = stat(DownloadId) | get(DownloadId, Range) | crc(DownloadId, Range)

// A line that follows PUBLISH.
pub type BundleLine = file(FilePath) | bytes(size: Size) | insert(field: Name) | end

// A line that follows DETAILS.
pub type DetailsLine = field(name: Name, size: Size) | end

pub fn parse_request(line: [u8]) -> Request {
  match words_of(line)[..] {
    ["AUTH", token] => :auth(token)
    ["PUBLISH", bundle] => :manage(:publish(parse_name(bundle)))
    ["DETAILS", buyer, bundle] => :manage(:set_details(parse_name(buyer), parse_name(bundle)))
    ["BEGIN", buyer, bundle] => whole(:begin(parse_name(buyer), parse_name(bundle)))
    ["CANCEL", id] => whole(:cancel(DownloadId(id)))
    ["REVOKE", buyer, bundle] => whole(:revoke(parse_name(buyer), parse_name(bundle)))
    ["WITHDRAW", bundle, number] => whole(:withdraw(parse_name(bundle), parse_size(number)))
    ["PRUNE", bundle] => whole(:prune(parse_name(bundle)))
    ["STAT", id] => :query(:stat(DownloadId(id)))
    ["GET", id, offset, size] => :query(:get(DownloadId(id), parse_range(offset, size)))
    ["CRC", id, offset, size] => :query(:crc(DownloadId(id), parse_range(offset, size)))
    else => fail Rejection.bad
  }
}

fn whole(take order: OneLineOrder) -> Request { :manage(:whole(order)) }

pub fn parse_bundle_line(line: [u8]) -> BundleLine {
  words = words_of(line)
  match words[..] {
    // A path is the rest of the line, so it may have spaces.
    ["FILE", ..] => :file(FilePath.of(words[1..].join(" ")) else fail Rejection.bad)
    ["DATA", size] => :bytes(parse_size(size))
    ["INSERT", field] => :insert(parse_name(field))
    ["END"] => :end
    else => fail Rejection.bad
  }
}

pub fn parse_details_line(line: [u8]) -> DetailsLine {
  match words_of(line)[..] {
    ["FIELD", name, size] => :field(parse_name(name), parse_size(size))
    ["END"] => :end
    else => fail Rejection.bad
  }
}

fn words_of(line: [u8]) -> List<Str> {
  text = line.utf8() else fail Rejection.bad
  text.split(' ').list()
}

fn parse_name(word: Str) -> Name { Name.of(word) else fail Rejection.bad }

fn parse_range(offset: Str, size: Str) -> Range {
  Range { offset: parse_size(offset), size: parse_size(size) }
}

fn parse_size(word: Str) -> Size {
  Size.of(word.parse_digits(10) else fail Rejection.bad) else fail Rejection.bad
}
