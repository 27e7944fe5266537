// gritter --port PORT --route FILE
//
// Plays one gritting truck's spreader over UDP. It listens only on this machine, since nobody signs
// in, and since its replies are larger than its requests and could be used to flood someone else.

import cli
import io
import json
import net
import serving
import settings
import tasks
import ./route { Route, Stretch }

const host: Host = "127.0.0.1"
const max_datagram_size = 512

// Plays one gritting truck's spreader, for callers on this machine.
data Options is cli.Cli {
  port: net.Port,   // the UDP port to listen on
  route: cli.File,  // a JSON list of the stretches to treat
}

// Answers one datagram at a time. Returns true if it was told to stop, and false if the socket
// failed.
fn serve(socket: net.Socket, route: Route) -> Bool {
  loop {
    var datagram = List<u8>()
    match Udp.receive(socket, edit datagram, max_datagram_size) {
      :ok(_, sender) => {
        if datagram.trim() != "status".bytes { continue }
        _ = Udp.reply(socket, sender, json.object().put("route_m", route.length_m).finish())
      }
      :refused | :timed_out => {}
      :closed | :canceled | :malformed => return tasks.is_canceled()
    }
  }
}

fn main() -> u8 {
  options = cli.read<Options>("gritter") catch e { return cli.report(e) }
  stretches = settings.json_file<List<Stretch>>(options.route.path()) catch e {
    return io.report(2, "gritter: {e}")
  }

  route = Route.new(stretches) catch e { return io.report(2, "gritter: {e}") }

  _serving = serving.begin()
  socket = net.listen_udp(host, options.port) catch e { return io.report(2, "gritter: {e}") }
  Console.line("ready")
  was_told_to_stop =
    tasks.cancel_when(() => serve(socket, route), () => { _ = Signal.wait_for_term() })
  if was_told_to_stop { 0 } else { io.report(1, "gritter: the socket failed") }
}
