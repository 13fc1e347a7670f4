// How the server starts and stops. The other scenes, and the steps that all share, are in scenes/.
import server/scenarios { checkpoint, send_sigterm }
import ./scenes/steps { send, token, with_server }

with scenarios

test "a shutdown doesn't wait for an idle client" {
  with_server(() => {
    expect send("shop", "AUTH {token}\n") == "OK\n"
    since = checkpoint()
    send_sigterm()
    expect since.exit_codes() == [0]
    expect checkpoint().at - since.at < 1000
  })
}
