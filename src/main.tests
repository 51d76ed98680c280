// These tests run the real main on a simulated network and clock.
import server/scenarios { checkpoint, send_sigterm, start, write_file, udp_connect_to, write_bytes }
import ./helpers { eu_table }

with scenarios

fn with_server(region: [u8] = eu_table, scenario: fn()) {
  scenarios.run(
    main,
    settings: ["--listen", "127.0.0.1:8090", "--region", "region.json"],
    files: [("region.json", region)],
    scenario,
  )
}

// Sends a datagram from the named access point, and returns the reply, which is empty if none came.
fn send(datagram: [u8], from: Str = "hall") -> Text {
  udp_connect_to(from, 8090)
  write_bytes(from, datagram, 5s).bytes().utf8_lossy()
}

test "a radar report is acknowledged" {
  with_server(() => {
    expect send(`{"type":"radar","id":7,"channel":{"band":"5","number":58,"width":80}}`)
      == `{"type":"barred","id":7,"channel":{"band":"5","number":58,"width":80},"minutes":30}`
  })
}

test "an invalid request is told what's wrong" {
  with_server(() => {
    expect send(`{"type":"radar","id":7,"channel":{"band":"5","number":52,"width":80}}`)
      == `{"type":"invalid","id":7,"message":"\"channel\": `
        + `isn't the center of a channel of that band and width"}`
  })
}

test "a datagram that isn't a request gets no reply" {
  with_server(() => {
    expect send([0, 1, 0xff]) == ""
    expect send(`{"type":"radar","id":7,"chan`) == ""
    expect send(`{"type":"radar","channel":{"band":"5","number":52,"width":20}}`) == ""
    expect send(send(`{"type":"radar","id":7}`)) == ""
  })
}

test "a shutdown is prompt and clean" {
  with_server(() => {
    since = checkpoint()
    send_sigterm()
    expect since.exit_codes() == [0] and checkpoint().at - since.at < 1000
  })
}

test "the server won't start with a bad table" {
  with_server(() => {
    send_sigterm()
    write_file(
      "region.json",
      `{"bar_minutes":0,"choices":[{"band":"5","width":20,"numbers":[36]}]}`,
    )
    since = checkpoint()
    start([])
    expect since.exit_codes() == [2] and since.was_logged("bar_minutes")
  })
}
