// Receives datagrams, and answers each in a task of its own.
import net
import tasks
import ./advice { Margin, advise }
import ./bars { LiveBars }
import ./channels { Channel }
import ./protocol { Answer, Bar, Problem }
import ./region { Region }
import ./saved_bars

const max_open_requests = 64

pub data Policy { region: Region, margin: Margin }
data Datagram { sender: net.Peer, bytes: List<u8> }

// Returns when it's canceled, or if the socket fails.
pub fn serve(socket: net.Socket, policy: Policy) {
  tasks.workers<Datagram>(
    max_tasks: max_open_requests,
    limits: tasks.request_limits,
    () => next_datagram(socket),
    datagram => reply_to(socket, policy, datagram),
  )
}

fn next_datagram(socket: net.Socket) -> tasks.Next<Datagram> {
  var bytes = List<u8>()
  match Udp.receive(socket, edit bytes, protocol.max_datagram_size) {
    :ok(_, sender) => :ok(Datagram { sender, bytes })
    :refused | :timed_out => :not_yet
    :closed | :canceled | :malformed => :done
  }
}

fn reply_to(socket: net.Socket, policy: Policy, datagram: Datagram) {
  id = protocol.request_id(datagram.bytes) else return
  reply = protocol.write_reply(id, answer(policy, datagram.bytes))

  // If the reply is lost, here or on the way, the client asks again.
  _ = Udp.reply(socket, datagram.sender, reply)
}

fn answer(policy: Policy, datagram: [u8]) -> Answer {
  request = protocol.read_request(datagram) catch e { return :invalid(Problem { message: "{e}" }) }
  match request {
    :scan(scan) => {
      barred = LiveBars.barred_at(Clock.monotonic())
      Answer.of(advise(scan, policy.region, barred, policy.margin))
    }
    :radar(report) => bar_channel(report.channel, policy.region)
  }
}

fn bar_channel(channel: Channel, region: Region) -> Answer {
  // A report is acknowledged only once its bar is on disk.
  claim if result is :barred(_) { saved_bars.save(channel) returned _ }

  LiveBars.bar(channel, Clock.monotonic() + region.bar_duration())
  Log.line("radar on {channel}")
  saved_bars.save(channel) catch e {
    Log.line("couldn't save the bar on {channel}: {e}")
    return :not_saved
  }

  :barred(Bar { channel, minutes: region.bar_minutes })
}
