// How the server starts, refuses to start, and stops.
import io
import server/scenarios { checkpoint, send_sigterm, start, start_command, write_file }
import ../helpers { ghz_5 }
import ./harness {
  bar, ch58, off_radar, required_flags, scan, send, table_barring_for, two_channels, with_server,
}

with scenarios

test "a shutdown is prompt and clean" {
  with_server(() => {
    since = checkpoint()
    send_sigterm()
    expect since.exit_codes() == [0] and checkpoint().at - since.at < 1000
  })
}

test "the server won't start with a bad table" {
  with_server(() => {
    send_sigterm()
    write_file("region.json", table_barring_for(0, two_channels))
    since = checkpoint()
    start([])
    expect since.exit_codes() == [2] and since.was_logged("bar_minutes")
  })
}

test "the server won't start with any other --confirm" {
  confirm = each("0", "101", "-1", "2.5", "three", "")
  with_server(() => {
    send_sigterm()
    since = checkpoint()
    start(required_flags + ["--confirm", confirm])
    expect since.exit_codes() == [2] and since.was_logged("--confirm")
  })
}

test "a second server won't start on the same data, and the first keeps its bars" {
  with_server(region: two_channels, () => {
    bar(ghz_5(52))
    second = start_command("--listen 127.0.0.1:8091 --region region.json --data data")
    expect second.wait_for_exit(1m) == 3
    expect send(scan(ch58)).summary() == off_radar
  })
}

test "with DATA_THERE=1, the server won't start on a missing folder, and doesn't make it" {
  with_server(() => {
    send_sigterm()
    since = checkpoint()
    start([
      "DATA_THERE=1", "--listen", "127.0.0.1:8090", "--region", "region.json", "--data", "gone",
    ])
    expect since.exit_codes() == [2] and since.was_logged("DATA_THERE")
    expect io.exists("data") and not io.exists("gone")
  })
}
