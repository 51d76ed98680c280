// adviser --listen HOST:PORT --region FILE --data FOLDER [--margin PERCENT] [--confirm SCANS]
//
// A UDP server that turns each access point's scan into channel advice.
import cli
import io
import net
import semaphore
import serving
import settings
import system
import tasks
import server/saved_state
import ./advice { Margin }
import ./bars { Bars, LiveBars }
import ./full_disk { Reserve, ReserveFile, ReserveTurn }
import ./mesh { LiveMesh, Mesh }
import ./policy { Confirm, Policy }
import ./region { Region }
import ./saved_bars { database }
import ./server

data Options is cli.Cli {
  listen: net.Address,   // where access points send their requests
  region: cli.File,      // the regional table
  data: cli.File,        // the folder where bars are saved
  margin: Margin = 20,   // the gain, in percent, that a move has to exceed
  confirm: Confirm = 3,  // how many of a named radio's scans in a row have to call for a move
}

// Every request is answered by the operator's table and options.
claim before server.answer(policy, _, _) {
  any cli.read<Options> returned options {
    policy.margin == options.margin and policy.confirm == options.confirm
  } and any settings.json_file<Region> returned region { policy.region == region }
}

// None is answered until the saved bars are back, each for the table's whole time.
claim before server.answer(policy, _, _) {
  any saved_bars.restore(duration) returned _ {
    duration.seconds() == 60 * policy.region.bar_minutes
  }
}

// All requests share one set of bars, and one memory of the radios.
claim before Bars.new { Bars.new never called }
claim before Mesh.new { Mesh.new never called }

// There's no way around the functions whose claims cover replies, bars and radios.
claim never uses network except [net.listen_udp, Udp.receive, server.reply_to]
claim never uses Udp.reply except [server.reply_to]
claim never uses LiveBars.bar except [bars.bar_from_now]
claim never uses saved_state.Database.change except [saved_bars.save, saved_bars.reconcile]
claim never uses bars.bar_from_now except [server.bar_channel, saved_bars.restore]
claim never uses LiveMesh except [server.advice_for]
claim never uses server.advice_for except [server.answer]

// Returns true if it was told to stop, and false if the socket failed.
fn run(address: net.Address, policy: Policy) -> Bool {
  saved_bars.restore(policy.region.bar_duration())
  socket = net.listen_udp(address.host, address.port)
  Console.line("listening on {address}")
  tasks.cancel_when(
    () => {
      tasks.cancel_when(() => server.serve(socket, policy), saved_bars.keep_up_to_date)
      tasks.is_canceled()
    },
    () => { _ = Signal.wait_for_term() },
  )
}

// The exit code is 2 for a bad option or table, 3 if the data is in use, 4 if it's damaged, and 1
// for any other failure.
fn main() -> u8 {
  system.private_file_modes()
  options = cli.read<Options>("adviser")
  region = settings.json_file<Region>(options.region.path())
  policy = Policy { region, margin: options.margin, confirm: options.confirm }
  folder = options.data.path()
  _serving = serving.begin()
  with Reserve = ReserveFile.new(folder),
      ReserveTurn = semaphore.Semaphore.new(1),
      saved_state.Store = full_disk.open_store(folder),
      LiveBars = Bars.new(),
      LiveMesh = Mesh.new() {
    was_told_to_stop = database.upkeep().run(() => run(options.listen, policy))
    if was_told_to_stop { 0 } else { io.report(1, "adviser: the socket failed") }
  }
}
