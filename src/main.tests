// These tests run the real main on a simulated network and clock.
import sim
import tasks
import server/scenarios {
  checkpoint, kill, move_clock, power_loss, set_disk_fault, send_sigterm, start, wait, write_file,
  stored_rows, udp_connect_to, write_bytes,
}
import ./helpers { eu_table, ghz_2_4, ghz_5, ghz_6, neighbor, network, sent_by }

with scenarios

const required: List<Text> = [
  "--listen", "127.0.0.1:8090", "--region", "region.json", "--data", "data",
]

fn with_server(flags: [Text] = [], region: [u8] = eu_table, scenario: fn()) {
  scenarios.run(main, settings: required + flags, files: [("region.json", region)], scenario)
}

test "a shutdown is prompt and clean" {
  with_server(() => {
    since = checkpoint()
    send_sigterm()
    expect since.exit_codes() == [0] and checkpoint().at - since.at < 1000
  })
}

test "the server won't start with a bad table" {
  with_server(() => {
    send_sigterm()
    write_file(
      "region.json",
      `{"bar_minutes":0,"choices":[{"band":"5","width":20,"numbers":[36]}]}`,
    )
    since = checkpoint()
    start([])
    expect since.exit_codes() == [2] and since.was_logged("bar_minutes")
  })
}

test "the server won't start with any other --confirm" {
  confirm = each("0", "101", "-1", "2.5", "three", "")
  with_server(() => {
    send_sigterm()
    since = checkpoint()
    start(required + ["--confirm", confirm])
    expect since.exit_codes() == [2] and since.was_logged("--confirm")
  })
}
