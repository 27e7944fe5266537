// These tests run the real main on a simulated network and clock.
import json
import tasks
import server/scenarios { checkpoint, run_command, send_sigterm, udp_connect_to, write_bytes }
import ./dispatcher { Refused, Reply }
import ./status { Status }

with scenarios

// The valley needs 140 g on each meter, and the pass needs 200 g.
const valley_and_pass = """
  [
    \{"name": "Cwm Tâf", "length_m": 600, "width_cm": 700, "salt_g_per_m2": 20},
    \{"name": "Bwlch", "length_m": 400, "width_cm": 500, "salt_g_per_m2": 40}
  ]
  """

const arguments = "--port 8090 --route route.json --salt-g 200000 --brine-ml 50000"

fn with_server(scenario: fn()) {
  scenarios.run(
    main,
    settings: arguments.words().list(),
    files: [("route.json", valley_and_pass)],
    scenario,
  )
}

// Sends a datagram from the named socket, and returns the reply, which is empty if none came.
fn send(request: Str, socket: Str = "client") -> Text {
  udp_connect_to(socket, 8090)
  write_bytes(socket, request, 1s).bytes().utf8_lossy()
}

fn status() -> Status { json.decode<Status>(send("status")) }

test "an order is answered with the state of the trip" {
  with_server(() => {
    expect send("ann 1 drive 36 100\n")
      == `{"type":"done","caller":"ann","number":1,"status":{"route_m":1000,"tolerance_percent":0,`
        + `"pass":1,"position_m":100,"driven_m":100,"treated_m":87,"undertreated_m":13,"skipped_m":0,`
        + `"kmh":36,"belt_g_per_s":1400,"spinner_rpm":844,"blocked_percent":0,"burst_left_m":0,`
        + `"salt_loaded_g":200000,"salt_spread_g":13090,"salt_left_g":186910,`
        + `"brine_loaded_ml":50000,"brine_sprayed_ml":4397,"brine_left_ml":45603,`
        + `"salt_needed_g":150150,"brine_needed_ml":50350,`
        + `"salt_will_last":true,"brine_will_last":false`
        + "}}\n"

    _ = send("ann 2 stop")
    expect status() is Status { driven_m: 100, kmh: 0, belt_g_per_s: 0, spinner_rpm: 0, .. }
  })
}

test "a caller can block the chute and clear it" {
  with_server(() => {
    _ = send("ann 1 block 100")
    _ = send("ann 2 drive 36 100")
    expect status() is Status { blocked_percent: 100, skipped_m: 100, salt_spread_g: 0, .. }

    _ = send("ann 3 clear")
    _ = send("ann 4 drive 36 100")
    expect status() is Status { blocked_percent: 0, skipped_m: 100, treated_m: 100, .. }
  })
}

test "a caller can order a burst" {
  with_server(() => {
    _ = send("ann 1 burst 50")
    _ = send("ann 2 drive 36 30")
    expect status() is Status { burst_left_m: 20, belt_g_per_s: 2_800, .. }
  })
}

test "a long burst is seen to empty the hopper before the route ends, and then it does" {
  with_server(() => {
    _ = send("ann 1 drive 36 100")
    _ = send("ann 2 burst 300")
    expect status() is Status { salt_will_last: false, .. }

    _ = send("ann 3 drive 36 900")
    expect status() is Status { salt_left_g: 0, salt_spread_g: 200_000, skipped_m: 26, .. }
  })
}

test "a load that ran out isn't said to last once the route has ended" {
  with_server(() => {
    _ = send("ann 1 burst 1000")
    _ = send("ann 2 drive 36 999")
    expect status() is Status { salt_left_g: 0, brine_left_ml: 0, .. }
    expect status() is Status { salt_will_last: false, brine_will_last: false, .. }

    _ = send("ann 3 drive 36 1")
    expect status() is Status { salt_will_last: false, brine_will_last: false, .. }
  })
}

test "a caller can ask how each stretch was treated" {
  with_server(() => {
    _ = send("ann 1 drive 36 600")
    expect send("stretches").trim()
      == `{"type":"stretches","from":1,"stretches":[`
        + `{"number":1,"name":"Cwm Tâf","from_m":0,"to_m":600,"state":"undertreated",`
        + `"treated_m":587,"undertreated_m":13,"skipped_m":0,"salt_g":83240,"max_kmh":102},`
        + `{"number":2,"name":"Bwlch","from_m":600,"to_m":1000,"state":"ahead",`
        + `"treated_m":0,"undertreated_m":0,"skipped_m":0,"salt_g":0,"max_kmh":72}]}`
  })
}

test "a caller can ask exactly which meters went untreated, and why" {
  with_server(() => {
    _ = send("ann 1 drive 36 700")
    _ = send("ann 2 drive 80 50")
    expect send("gaps").trim()
      == `{"type":"gaps","from":0,"gaps":[`
        + `{"from_m":0,"to_m":13,"back_to_m":0,"stretch":1,"name":"Cwm Tâf",`
        + `"verdict":"undertreated","cause":"belt_lagging"},`
        + `{"from_m":700,"to_m":750,"back_to_m":621,"stretch":2,"name":"Bwlch",`
        + `"verdict":"undertreated","cause":"too_fast_for_belt"}]}`
  })
}

test "a mistake is explained, and noise is ignored" {
  with_server(() => {
    expect send("ann 2 stop").trim()
      == `{"type":"refused","caller":"ann","number":2,"reason":"out_of_order","next_number":1}`

    invalid = send("ann 1 drive 0 100")
    expect invalid.trim() == `{"type":"invalid","message":"KMH has to be 1 to 200"}`
    expect send(invalid) == ""
    expect send("ann 1 drive 36 100".pad_end(513)) == ""
    expect status().driven_m == 0

    expect send("ann 1 drive 36 100".pad_end(512)).starts_with(`{"type":"done"`)
  })
}

test "callers who drive at once, and repeat themselves, have each order carried out once" {
  with_server(() => {
    replies = simulate(only: [], () => tasks.map_index(6, i => {
      [1, 2].map(number => send("caller{i / 2} {number} drive 36 10", socket: "socket{i}"))
    }))

    expect status().driven_m == 60

    // Each order has 10 m of its own, and both of its senders are told so.
    var ends_m = Set<Int>()
    for i, pair in replies {
      expect pair[1] == replies[i - i % 2][1]
      for reply in pair {
        match json.decode<Reply>(reply) {
          :done(done) => _ = ends_m.add(done.status.driven_m)
          other =>
            expect other is :refused(Refused { number: 1, reason: :dispatcher(:out_of_order), .. })
        }
      }
    }

    expect ends_m == Set.of([10, 20, 30, 40, 50, 60])
  })
}

test "callers who refill and go back at once, and repeat themselves, have each done once" {
  with_server(() => {
    _ = send("ann 1 drive 36 100")
    _ = send("ann 2 stop")
    replies = simulate(only: [], () => tasks.map_index(6, i => {
      _ = send("caller{i / 2} 1 refill 1000 10", socket: "socket{i}")
      json.decode<Reply>(send("caller{i / 2} 2 back 50", socket: "socket{i}"))
    }))

    expect status()
      is Status { salt_loaded_g: 203_000, brine_loaded_ml: 50_030, pass: 2, position_m: 50, .. }

    // Both senders of the first order to go back are told so. For the rest, the truck is there.
    expect replies.count(reply => reply is :done(_)) == 2
    expect replies.count(reply => reply is :refused(Refused { reason: :truck(:not_behind), .. }))
      == 4

    // Once the truck has moved on it could go back again, but late copies get the same replies.
    _ = send("ann 3 drive 36 30")
    late = simulate(only: [], () => tasks.map_index(6, i => {
      json.decode<Reply>(send("caller{i / 2} 2 back 50", socket: "socket{i}"))
    }))

    expect late == replies
    expect status() is Status { pass: 2, position_m: 80, .. }
  })
}

test "a bad route is refused at the start, with the reason" {
  (contents, reason) = each(
    ("[]", "no stretches"),
    (valley_and_pass.replace("600", "0"), "length_m"),
    (valley_and_pass.replace("600", "1000000"), "longer than 1000000 m"),
    (valley_and_pass.replace("width_cm", "width_m"), "width_"),
    (valley_and_pass.replace("700", "5001"), "width_cm"),
    (valley_and_pass.replace(": 20", ": 1001"), "salt_g_per_m2"),
    (valley_and_pass.replace("Bwlch", "a".repeat(121)), "name"),
  )
  scenarios.run(main, autostart: false, files: [("route.json", contents)], () => {
    ended = run_command(arguments)
    expect ended.exit_code == 2 and ended.stderr.contains(reason)
  })
}

test "a load that's out of range is refused at the start" {
  (amount, flag) = each(("200000", "--salt-g"), ("50000", "--brine-ml"))
  scenarios.run(main, autostart: false, files: [("route.json", valley_and_pass)], () => {
    ended = run_command(arguments.replace(amount, each("-1", "1000000001")))
    expect ended.exit_code == 2 and ended.stderr.contains(flag)
  })
}

test "a tolerance that's given at the start holds for the trip, and is in every status" {
  (percent, treated_m) = each((0, 87), (10, 88), (20, 89))
  settings = "{arguments} --tolerance-percent {percent}"
  scenarios.run(
    main,
    settings: settings.words().list(),
    files: [("route.json", valley_and_pass)],
    () => {
      expect status().tolerance_percent == percent
      for i, action in ["drive 36 100", "back 50", "refill 1 1"] {
        :done(done) = json.decode<Reply>(send("ann {i + 1} {action}")) else panic("it wasn't done")
        expect (done.status.tolerance_percent, done.status.treated_m) == (percent, treated_m)
      }
    },
  )
}

test "a tolerance that isn't a whole number from 0 to 20 is refused at the start" {
  percent = each("21", "-1", "2.5", "ten", "10%", "")
  scenarios.run(main, autostart: false, files: [("route.json", valley_and_pass)], () => {
    ended = run_command("{arguments} --tolerance-percent {percent}")
    expect ended.exit_code == 2 and ended.stderr.contains("--tolerance-percent")
  })
}

test "the server stops cleanly when it's told to" {
  with_server(() => {
    since = checkpoint()
    send_sigterm()
    expect since.exit_codes() == [0]
  })
}
