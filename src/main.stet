// gritter --port PORT --route FILE --salt-g GRAMS --brine-ml MILLILITERS [--tolerance-percent N]
//
// Plays one gritting truck's spreader over UDP. It listens only on this machine, since nobody signs
// in, and since its replies are larger than its requests and could be used to flood someone else.

// The record is only in memory, so a crash would lose it.
must not panic

import cli
import io
import json
import net
import serving
import settings
import tasks
import ./dispatcher { Dispatcher }
import ./judge { Tolerance }
import ./request { max_datagram_size }
import ./route { Route, Stretch }
import ./truck { Load, Truck }

const host: Host = "127.0.0.1"

// Plays one gritting truck's spreader, for callers on this machine.
data Options is cli.Cli {
  port: net.Port,                    // the UDP port to listen on
  route: cli.File,                   // a JSON list of the stretches to treat
  salt_g: Load,                      // the grams of salt in the hopper
  brine_ml: Load,                    // the milliliters of brine in the tank
  tolerance_percent: Tolerance = 0,  // how far a treated meter's salt may fall short
}

// Answers one datagram at a time. Returns true if it was told to stop, and false if the socket
// failed.
fn serve(socket: net.Socket, take truck: Truck) -> Bool {
  // A second dispatcher would have forgotten the record, and the orders that were carried out.
  claim Dispatcher.new.calls.size == 1

  var dispatcher = Dispatcher.new(truck)
  loop {
    var datagram = List<u8>()
    match Udp.receive(socket, edit datagram, max_datagram_size) {
      :ok(_, sender) => {
        reply = dispatcher.answer(datagram) else continue

        // If the reply is lost, the caller asks again.
        _ = Udp.reply(socket, sender, json.encode(reply) + "\n")
      }
      :refused | :timed_out => {}
      :closed | :canceled | :malformed => return tasks.is_canceled()
    }
  }
}

fn main() -> u8 {
  options = cli.read<Options>("gritter") catch e { return cli.report(e) }
  stretches = settings.json_file<List<Stretch>>(options.route.path()) catch e {
    return io.report(2, "gritter: {e}")
  }

  route = Route.new(stretches) catch e { return io.report(2, "gritter: {e}") }
  truck = Truck.new(route, options.salt_g, options.brine_ml, options.tolerance_percent)

  _serving = serving.begin()
  socket = net.listen_udp(host, options.port) catch e { return io.report(2, "gritter: {e}") }
  Console.line("ready")
  was_told_to_stop =
    tasks.cancel_when(() => serve(socket, truck), () => { _ = Signal.wait_for_term() })
  if was_told_to_stop { 0 } else { io.report(1, "gritter: the socket failed") }
}
