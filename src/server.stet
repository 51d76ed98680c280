// Receives datagrams, and answers each in a task of its own.
import net
import tasks
import ./advice { Advice, advise }
import ./bars
import ./channels { Channel }
import ./listings { count_ignored, without_odd_listings }
import ./mesh { LiveMesh }
import ./policy { Policy }
import ./protocol { Answer, RequestId }
import ./region { Region }
import ./saved_bars
import ./scan { Scan }

const max_open_requests = 64

data Datagram { sender: net.Peer, bytes: List<u8> }

// Returns when it's canceled, or if the socket fails.
pub fn serve(socket: net.Socket, policy: Policy) {
  tasks.workers<Datagram>(
    max_tasks: max_open_requests,
    limits: tasks.request_limits,
    () => next_datagram(socket),
    datagram => reply_to(socket, policy, datagram),
  )
}

fn next_datagram(socket: net.Socket) -> tasks.Next<Datagram> {
  // A client that has gone away doesn't stop the server.
  claim if result is :done { Udp.receive returned :closed | :canceled | :malformed }

  var bytes = List<u8>()
  match Udp.receive(socket, edit bytes, protocol.max_datagram_size) {
    :ok(_, sender) => :ok(Datagram { sender, bytes })
    :refused | :timed_out => :not_yet
    :closed | :canceled | :malformed => :done
  }
}

fn reply_to(socket: net.Socket, policy: Policy, datagram: Datagram) {
  // What's sent is the answer to this datagram, under its id, and it goes to the sender.
  claim before Udp.reply(_, to, bytes) {
    to == datagram.sender
      and protocol.request_id(datagram.bytes) is some(id)
      and any answer(by, under, asked) returned given {
        by == policy
          and under == id
          and asked == datagram.bytes
          and bytes == protocol.write_reply(id, given).bytes
      }
  }

  // A request gets one reply, and anything else gets none.
  claim Udp.reply.calls.size == if protocol.request_id(datagram.bytes) is none { 0 } else { 1 }
  claim never uses network except [Udp.reply]

  id = protocol.request_id(datagram.bytes) else return
  reply = protocol.write_reply(id, answer(policy, id, datagram.bytes))

  // If the reply is lost, here or on the way, the client asks again.
  _ = Udp.reply(socket, datagram.sender, reply)
}

fn answer(policy: Policy, id: RequestId, datagram: [u8]) -> Answer {
  claim if protocol.read_request(datagram) returns request {
    match request {
      :scan(sent) => bars.bar_from_now never called
        and result is :advice(advice, ignored)
        and ignored == count_ignored(sent.neighbors)
        and any advice_for(under, asked, by) returned given {
          under == id and asked == without_odd_listings(sent) and by == policy and given == advice
        }
      :radar(report) => any bar_channel(channel, region) returned given {
        channel == report.channel and region == policy.region and given == result
      }
    }
  } else {
    result is :invalid(_) and bars.bar_from_now never called
  }

  // Nothing but a valid scan changes what's remembered, and it's only advised once.
  claim advice_for.calls.size <= 1
  claim before advice_for(_, asked, _) {
    protocol.read_request(datagram) returns request
      and request is :scan(sent)
      and asked == without_odd_listings(sent)
  }

  request = protocol.read_request(datagram) catch e { return :invalid("{e}") }
  match request {
    :scan(sent) =>
      :advice(advice_for(id, without_odd_listings(sent), policy), count_ignored(sent.neighbors))
    :radar(report) => bar_channel(report.channel, policy.region)
  }
}

fn advice_for(id: RequestId, scan: Scan, policy: Policy) -> Advice {
  // It goes by the bars that were in force as it was answered.
  claim last bars.barred_now returned in_force and match scan.radio {
    none => result == advise(scan, policy.region, in_force, policy.margin)
    some(_) => last Clock.monotonic returned now
      and last LiveMesh.advise(id, scan, policy, in_force, now) returned given
      and result == given
  }

  // A named scan is remembered once, and any other not at all.
  claim LiveMesh.advise.calls.size == if scan.radio is none { 0 } else { 1 }

  barred = bars.barred_now()
  if scan.radio is none { return advise(scan, policy.region, barred, policy.margin) }
  LiveMesh.advise(id, scan, policy, barred, Clock.monotonic())
}

fn bar_channel(channel: Channel, region: Region) -> Answer {
  // A report is acknowledged only once its bar is on disk.
  claim if result is :barred(_, _) { saved_bars.save(channel) returned _ }

  // The answer names this channel and the table's time, and only a failed save changes it.
  claim match result {
    :barred(named, minutes) => named == channel and minutes == region.bar_minutes
    :not_saved => saved_bars.save(channel) failed _
    else => false
  }

  // It bars this channel and no other, from now for the table's whole time.
  claim bars.bar_from_now called
  claim before bars.bar_from_now(barred, duration) {
    barred == channel and duration.seconds() == 60 * region.bar_minutes
  }

  // The bar is in force before the wait for the disk.
  claim before saved_bars.save(_) { bars.bar_from_now(channel) returned _ }

  bars.bar_from_now(channel, region.bar_duration())
  Log.line("radar on {channel}")
  saved_bars.save(channel) catch e {
    Log.line("couldn't save the bar on {channel}: {e}")
    return :not_saved
  }

  :barred(channel, minutes: region.bar_minutes)
}
