// These tests run the real main on a simulated network and clock.
import server/scenarios { checkpoint, run_command, send_sigterm, udp_connect_to, write_bytes }

with scenarios

// The valley needs 140 g on each meter, and the pass needs 200 g.
const valley_and_pass = """
  [
    \{"name": "Cwm Tâf", "length_m": 600, "width_cm": 700, "salt_g_per_m2": 20},
    \{"name": "Bwlch", "length_m": 400, "width_cm": 500, "salt_g_per_m2": 40}
  ]
  """

const arguments = "--port 8090 --route route.json"

fn with_server(scenario: fn()) {
  scenarios.run(
    main,
    settings: arguments.words().list(),
    files: [("route.json", valley_and_pass)],
    scenario,
  )
}

// Sends a datagram from the named socket, and returns the reply, which is empty if none came.
fn send(request: Str, socket: Str = "client") -> Text {
  udp_connect_to(socket, 8090)
  write_bytes(socket, request, 1s).bytes().utf8_lossy()
}

test "the status gives the route's length" {
  with_server(() => { expect send("status\n") == `{"route_m":1000}` })
}

test "a bad route is refused at the start, with the reason" {
  (contents, reason) = each(
    ("[]", "no stretches"),
    (valley_and_pass.replace("600", "0"), "length_m"),
    (valley_and_pass.replace("600", "1000000"), "longer than 1000000 m"),
    (valley_and_pass.replace("width_cm", "width_m"), "width_"),
  )
  scenarios.run(main, autostart: false, files: [("route.json", contents)], () => {
    ended = run_command(arguments)
    expect ended.exit_code == 2 and ended.stderr.contains(reason)
  })
}

test "the server stops cleanly when it's told to" {
  with_server(() => {
    since = checkpoint()
    send_sigterm()
    expect since.exit_codes() == [0]
  })
}
