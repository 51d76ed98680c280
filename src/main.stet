// adviser --listen HOST:PORT --region FILE [--margin PERCENT]
//
// A UDP server that turns each access point's scan into channel advice.
import cli
import io
import net
import serving
import settings
import tasks
import ./advice { Margin }
import ./bars { Bars, LiveBars }
import ./region { Region }
import ./server { Policy }

data Options is cli.Cli {
  listen: net.Address,  // where access points send their requests
  region: cli.File,     // the regional table
  margin: Margin = 20,  // the gain, in percent, that a move has to exceed
}

// The exit code is 2 for a bad option or table, and 1 for any other failure.
fn main() -> u8 {
  options = cli.read<Options>("adviser")
  region = settings.json_file<Region>(options.region.path())
  policy = Policy { region, margin: options.margin }
  _serving = serving.begin()
  with LiveBars = Bars.new() {
    socket = net.listen_udp(options.listen.host, options.listen.port)
    Console.line("listening on {options.listen}")
    was_told_to_stop = tasks.cancel_when(
      () => {
        server.serve(socket, policy)
        tasks.is_canceled()
      },
      () => { _ = Signal.wait_for_term() },
    )
    if was_told_to_stop { 0 } else { io.report(1, "adviser: the socket failed") }
  }
}
