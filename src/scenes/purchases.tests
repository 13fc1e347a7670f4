// The marketplace sets buyers' details, and begins their downloads.
import server/scenarios
import ../plain
import ./steps {
  aurora_copy, begin, data, field, manage, publish_aurora, set_details, size_and_crc, with_server,
}

with scenarios

test "BEGIN gives the same download until the details or the bundle change" {
  with_server(() => {
    expect publish_aurora("one") == "OK 1"
    for buyer in ["ann", "bob"] { expect set_details(buyer, "aurora", "MIT", "red") == "OK" }
    first = begin("ann", "aurora", aurora_copy("one", "MIT", "red")).id
    expect begin("bob", "aurora", aurora_copy("one", "MIT", "red")).id != first
    expect set_details("ann", "aurora", "MIT", "red") == "OK"
    expect begin("ann", "aurora", aurora_copy("one", "MIT", "red")).id == first

    expect set_details("ann", "aurora", "MIT", "green") == "OK"
    second = begin("ann", "aurora", aurora_copy("one", "MIT", "green")).id
    expect publish_aurora("two") == "OK 2"
    third = begin("ann", "aurora", aurora_copy("two", "MIT", "green")).id
    expect Set.of([first, second, third]).size == 3
  })
}

test "the order of a buyer's fields doesn't make a new download, but a spare field does" {
  with_server(() => {
    expect manage("PUBLISH c\nFILE a\nINSERT license\n{data("/")}INSERT color\nEND\n") == "OK 1"
    expected = plain.zip_of([("a", copy "Pro/red".bytes)])
    expect size_and_crc(expected) == "107 576b950f"
    (license, color) = (field("license", "Pro"), field("color", "red"))

    expect manage("DETAILS ann c\n{license}{color}END\n") == "OK"
    first = begin("ann", "c", expected)
    expect manage("DETAILS ann c\n{color}{license}END\n") == "OK"
    expect begin("ann", "c", expected).id == first.id
    expect manage("DETAILS ann c\n{color}{license}{field("spare", "x")}END\n") == "OK"
    expect begin("ann", "c", expected).id != first.id
  })
}

test "BEGIN needs a bundle, a purchase and every field" {
  with_server(() => {
    expect set_details("ann", "aurora", "MIT", "red") == "OK"
    expect manage("BEGIN ann aurora\n") == "ERR missing"
    expect publish_aurora("one") == "OK 1"
    expect manage("BEGIN bob aurora\n") == "ERR missing"

    // DETAILS replaces all of the fields, so this drops the color.
    expect set_details("ann", "aurora", "MIT") == "OK"
    expect manage("BEGIN ann aurora\n") == "ERR unfilled"
  })
}

test "the marketplace sets a buyer's details" {
  with_server(() => {
    expect manage("DETAILS ann aurora\n{field("license", "Ann\nEND\n")}END\n") == "OK"
    expect manage("DETAILS ann aurora\r\nFIELD color 0\r\n\r\nEND\r\n") == "OK"
  })
}

test "details that are malformed or too large are rejected" {
  with_server(() => {
    many_fields = List.filled_by(257, i => field("f{i}", "")).join("")
    for (lines, reason) in [
      ("FIELD a 1\nxy\n", "bad"),
      ("FIELD a -1\n", "bad"),
      ("FIELD a/b 1\nx\n", "bad"),
      ("FIELD a 99999999999999999999\n", "bad"),
      ("FIELD a 1\nx\nFIELD a 1\ny\n", "duplicate"),
      ("FIELD a 1\nx\nFIELD b 1048576\n", "large"),
      (many_fields[..], "large"),
    ] {
      expect manage("DETAILS ann aurora\n{lines}END\n") == "ERR {reason}"
    }
  })
}
