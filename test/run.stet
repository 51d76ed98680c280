// Tries the built server on real sockets: the largest scans, many access points, and a kill.
import exec
import io
import json
import net
import settings
import tasks

const region: [u8] = embed "../regions/eu.json"
const largest_datagram = 65_507
const radar = `{"type":"radar","id":1,"channel":{"band":"5","number":64,"width":20}}`

fn start_server(port: net.Port) -> exec.Child {
  program = Env.get("PROGRAM") else panic("PROGRAM isn't set")
  command = exec.any_program(program, [
    "--listen",
    "127.0.0.1:{port}",
    "--region",
    "eu.json",
    "--data",
    "data",
  ])
  :started(server) = exec.start(command, exec.Start { output: :pipe, error: :inherit })
    else panic("the server didn't start")
  if Exec.stream(server, :output)?.next() is none { panic("the server didn't start") }
  server
}

fn network(n: Int) -> Text {
  json.quote("02:00:00:00:{(n / 256).hex(2)}:{(n % 256).hex(2)}")
}

fn start_of_scan(radio: Int?) -> Text {
  `{"type":"scan","id":2,"max_width":80,"current":{"band":"5","number":58,"width":80},`
    + if radio is some(n) { "\"radio\":\"06:00:00:00:00:{n.hex(2)}\"," } else { "" }
}

// A scan from channel 58, with as many neighbors as fit in `size` bytes. They're all on channel 36.
fn scan_of_size(size: Int, radio: Int? = none, transmitter: Int? = none) -> Text {
  var scan = start_of_scan(radio) + `"neighbors":[`
  for n in 0..65_536 {
    listing = (if n == 0 { "" } else { "," })
      + "\{\"bssid\":{network(n)},"
      + (if transmitter is some(given) { "\"transmitter\":{network(given)}," } else { "" })
      + `"channel":{"band":"5","number":36,"width":20},"signal":-60,"busy":30}`
    if scan.size + listing.size + 2 > size { break }
    scan.add(listing)
  }

  (scan + "]}").pad_end(size)
}

// A scan from channel 58 that hears a stranger on 36, and owns as many networks as fit.
fn scan_owning_most(radio: Int) -> Text {
  start = start_of_scan(radio)
    + `"neighbors":[{"bssid":"0a:00:00:00:00:00","channel":{"band":"5","number":36,"width":20},`
    + `"signal":-60,"busy":30}],"own":[`
  count = (largest_datagram - start.size - 1) / (network(0).size + 1)
  start + List.filled_by(count, n => network(n)).join(",") + "]}"
}

fn ask(port: net.Port, request: Str) -> json.Doc {
  :ok(socket) = Udp.connect("127.0.0.1", port) else panic("no socket")
  if Udp.write(socket, request) is not :sent { panic("couldn't send") }
  var reply = List<u8>()
  received = tasks.limit_waits(20s, () => Udp.receive(socket, edit reply, largest_datagram))
  if received is not :ok(_, _) { panic("no reply") }
  json.parse(reply)
}

fn expect_move_from_radar(reply: json.Doc, target: Int = 106) {
  if reply.at("reason").text() != "radar" { panic("the bar was ignored") }
  if reply.at("target").at("channel").at("number").int() != target { panic("wrong target") }
}

fn main() {
  port = settings.port("PORT") else panic("PORT isn't set")
  io.save("eu.json", region)
  first = start_server(port)
  if ask(port, scan_of_size(largest_datagram)).at("type").text() != "stay" {
    panic("it didn't stay")
  }

  // All the networks come from one transmitter, so they put a load of 210 on channel 42.
  one_box = scan_of_size(largest_datagram, transmitter: 0).replace(`"number":58`, `"number":42`)
  if ask(port, one_box).at("current").at("score").int() != 66_115 {
    panic("one transmitter didn't count once")
  }

  // Every listing is left out, and then one is for a number that fills the datagram.
  all_odd = scan_of_size(largest_datagram).replace(`"width":20`, `"width":10`)
  if ask(port, all_odd).at("ignored").int() != all_odd.count(`"bssid"`) {
    panic("the odd listings weren't all ignored")
  }

  one_listing = scan_of_size(250).trim_end()
  longest = "9".repeat(largest_datagram - one_listing.size)
  if ask(port, one_listing.replace(`"busy":30`, `"busy":30` + longest)).at("ignored").int() != 1 {
    panic("the longest number wasn't ignored")
  }

  if ask(port, radar).at("type").text() != "barred" { panic("the report wasn't acknowledged") }
  expect_move_from_radar(ask(port, scan_of_size(largest_datagram)))
  _ = exec.stop(first, :kill, 10s)

  second = start_server(port)
  scan = scan_of_size(6000)
  _ = tasks.map_index(1000, max_tasks: 8, _ => expect_move_from_radar(ask(port, scan)))

  // The memory is filled with the largest moves, which take every neighbor from 36 to 106.
  _ = tasks.map_index(
    200,
    max_tasks: 2,
    n => expect_move_from_radar(ask(port, scan_owning_most(n))),
  )
  expect_move_from_radar(ask(port, scan_of_size(largest_datagram, radio: 200)), target: 42)
  expect_move_from_radar(ask(port, scan_of_size(largest_datagram)))
  if exec.stop(second, :term, 10s) is not :exited(0) { panic("the server didn't stop cleanly") }
}
