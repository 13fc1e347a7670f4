// Who may do what, and what a client can find out.
import server/scenarios { write_bytes }
import ./steps { aurora_copy, begin, manage, publish_aurora, send, set_details, token, with_server }

with scenarios

test "only the marketplace may give commands" {
  with_server(() => {
    expect manage("") == ""
    command = each(
      "PUBLISH aurora\nFILE a\nEND\n",
      "DETAILS ann aurora\nEND\n",
      "BEGIN ann aurora\n",
      "CANCEL x\n",
      "REVOKE ann aurora\n",
      "WITHDRAW aurora 1\n",
      "PRUNE aurora\n",
    )
    expect send("stranger", command) == "ERR denied\n"
    expect send("guesser", "AUTH not-the-right-token\n{command}") == "ERR denied\n"
  })
}

// What Bob is told about his own download, and when he tries these ids and Ann's name.
fn replies_to_bob(own_id: Str, guesses: [Text]) -> List<Text> {
  var requests: List<Text> = ["BEGIN ann aurora", "DETAILS ann aurora\nEND", "STAT ann"]
  for id in [copy own_id] + guesses {
    requests.append(["STAT {id}", "GET {id} 0 100", "CRC {id} 0 100", "CRC {id} 0 9999"])
  }

  requests.map(request => {
    reply = send("bob", "{request}\n")
    scenarios.close("bob")
    reply
  })
}

test "no reply shows Bob that Ann has a download, or that he has nearly guessed its id" {
  with_server(() => {
    expect publish_aurora("one") == "OK 1"
    expect set_details("bob", "aurora", "Licensed to Bob", "red") == "OK"
    bobs = begin("bob", "aurora", aurora_copy("one", "Licensed to Bob", "red")).id
    before = replies_to_bob(bobs, List.filled(4, "x"))

    expect set_details("ann", "aurora", "Licensed to Ann", "red") == "OK"
    ann = begin("ann", "aurora", aurora_copy("one", "Licensed to Ann", "red"))
    ann.check_whole("ann")
    id = ann.id
    last_digit = if id.ends_with("0") { "1" } else { "0" }
    guesses: List<Text> = ["{id[..31]}{last_digit}", id[..31], id[1..], "{id}0"]
    expect replies_to_bob(bobs, guesses) == before
  })
}

test "one connection's token doesn't let another give commands" {
  with_server(() => {
    expect send("shop", "AUTH {token}\n") == "OK\n"
    expect send("stranger", "DETAILS ann aurora\nEND\n") == "ERR denied\n"
    for i, guess in ["", "shop", "shop:{token}", token[1..], "{token}x"] {
      expect send("guesser-{i}", "AUTH {guess}\n") == "ERR denied\n"
    }
  })
}

test "an error closes the connection, and the lines after it aren't run" {
  with_server(() => {
    reply = write_bytes("stranger", "HELLO\nAUTH {token}\n", 1s)
    expect reply.bytes() == "ERR bad\n"
    expect reply.is_closed()
    expect send("talker", "A".repeat(2_000)) == "ERR large\n"
  })
}
