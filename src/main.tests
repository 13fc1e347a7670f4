// How the server starts and stops. The other scenes, and the steps that all share, are in scenes/.
import server/scenarios { checkpoint, send_sigterm, start }
import ./scenes/steps { send, token, with_server }

with scenarios

test "a shutdown doesn't wait for an idle client" {
  with_server(() => {
    expect send("shop", "AUTH {token}\n") == "OK\n"
    since = checkpoint()
    send_sigterm()
    expect since.exit_codes() == [0]
    expect checkpoint().at - since.at < 1000
  })
}

const secrets: List<Text> = [
  "the-first-long-secret",
  "the-second-long-secret",
  "a long secret with spaces",
]

fn replies_to_secrets() -> List<Text> {
  secrets.map(secret => {
    reply = send("shop", "AUTH {secret}\n")
    scenarios.close("shop")
    reply
  })
}

test "DATA_THERE needs a store to be there, and each token without a space signs in" {
  tokens = "TOKENS=a:{secrets[0]},b:{secrets[1]},c:{secrets[2]}"
  settings = ["--listen", "127.0.0.1:8090", tokens[..], "DATA_THERE=1"]
  scenarios.run(main, autostart: false, settings: settings, () => {
    refused = scenarios.run_command("--listen 127.0.0.1:8090")
    expect refused.exit_code == 2 and refused.stdout == ""
    expect refused.stderr.contains("DATA_THERE")

    start(["DATA_THERE="])
    expect replies_to_secrets() == ["OK\n", "OK\n", "ERR bad\n"]
    send_sigterm()
    start(["DATA_THERE=1"])
    expect replies_to_secrets() == ["OK\n", "OK\n", "ERR bad\n"]
  })
}
