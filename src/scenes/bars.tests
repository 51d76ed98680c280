// How long radar bars a channel, through restarts, changes of date and other reports.
import json
import tasks
import server/scenarios {
  checkpoint, kill, move_clock, power_loss, set_disk_fault, start, stored_rows, wait, write_file,
}
import ../channels { Channel, Width }
import ../helpers { ghz_5 }
import ./harness {
  bar, ch106, ch122, ch42, ch58, heard, n1, off_radar, plenty_of_space, radar, scan, send,
  set_free_space, table_barring_for, table_of, two_channels, with_free_space, with_server,
}

with scenarios

test "a radar report is acknowledged, or is told that it isn't saved" {
  with_server(() => {
    expect send(`{"type":"radar","id":7,"channel":{"band":"5","number":58,"width":80}}`).text
      == `{"type":"barred","id":7,"channel":{"band":"5","number":58,"width":80},"minutes":30}`

    set_disk_fault(:full)
    expect send(`{"type":"radar","id":-8,"channel":{"band":"5","number":52,"width":20}}`).text
      == `{"type":"not_saved","id":-8}`
  })
}

test "one access point's radar bars a channel for the others, for the table's time" {
  with_server(() => {
    expect send(scan(ch58)).summary() == "stay (80000)"
    bar(ghz_5(64))
    expect send(scan(ch58)).summary() == off_radar
    expect send(scan(ch42, [heard(n1, ghz_5(36), busy: 100)])).summary()
      == "move to 106/80 for gain (40000 to 80000)"

    wait(29m + 50s)
    expect send(scan(ch58)).summary() == off_radar
    wait(10s)
    expect send(scan(ch58)).summary() == "stay (80000)"
  })
}

test "the table sets how long a bar lasts, after a report and after a restart" {
  minutes = each(1, 45)
  restarts = each(false, true)
  with_server(region: table_barring_for(minutes), () => {
    expect json.parse(send(radar(ghz_5(64)), from: "attic").text).at("minutes").int() == minutes
    if restarts {
      wait(30s)
      kill()
      start([])
    }

    wait(1m * minutes - 2s)
    expect send(scan(ch58)).summary() == off_radar
    wait(2s)
    expect send(scan(ch58)).summary() == "stay (80000)"
  })
}

test "a restored bar lasts for the time that the table gives at the restart" {
  with_server(region: two_channels, () => {
    bar(ghz_5(52))
    kill()
    write_file("region.json", table_barring_for(1, two_channels))
    start([])
    wait(58s)
    expect send(scan(ch58)).summary() == off_radar
    wait(3s)
    expect send(scan(ch58)).summary() == "stay (80000)"
  })
}

test "the longest time that a table can give doesn't wrap around" {
  with_server(region: table_barring_for(4_294_967_295), () => {
    bar(ghz_5(64))
    wait(1000 * 24h)
    expect send(scan(ch58)).summary() == off_radar
  })
}

test "a second report starts the bar's time again" {
  with_server(region: table_barring_for(3), () => {
    bar(ghz_5(64))
    wait(2m)
    bar(ghz_5(64))
    wait(2m + 58s)
    expect send(scan(ch58)).summary() == off_radar
    wait(2s)
    expect send(scan(ch58)).summary() == "stay (80000)"
  })
}

test "setting the date doesn't end a bar" {
  with_server(() => {
    bar(ghz_5(64))
    move_clock(24h)
    expect send(scan(ch58)).summary() == off_radar
  })
}

test "a restart begins a bar again, whatever the date is then" {
  with_server(() => {
    bar(ghz_5(64))
    wait(20m)
    power_loss()
    move_clock(24h)
    start([])
    wait(29m + 50s)
    expect send(scan(ch58)).summary() == off_radar
    wait(10s)
    expect send(scan(ch58)).summary() == "stay (80000)"
  })
}

test "a restart doesn't bring back a bar that has ended" {
  with_server(() => {
    bar(ghz_5(64))
    wait(32m)
    kill()
    start([])
    expect send(scan(ch58)).summary() == "stay (80000)"
  })
}

// Reports bars of a minute, and returns while the first is being removed from disk, in the server's
// pass at two minutes. The others have been found to have ended, and are still to be removed.
fn start_removing(channels: [Channel]) {
  started = checkpoint()
  for channel in channels { bar(channel) }
  wait(1m + 30s)
  set_disk_fault(:slow(300ms))
  wait(2m + 100ms - 1ms * (checkpoint().at - started.at))
  expect stored_rows("bars").size == channels.size - 1
}

test "a bar that's renewed while it's being removed from disk survives a restart" {
  channels = [ch58, ch106, ch122]
  renewed = each(0..3)
  with_server(region: table_barring_for(1), () => {
    start_removing(channels)
    simulate(only: [], () => bar(channels[renewed]))

    // The removals end, and the power fails before the next pass could save the bar again.
    wait(5s)
    set_disk_fault(:ok)
    power_loss()
    start([])
    for at, channel in channels {
      expect send(scan(channel)).summary() == if at == renewed { off_radar } else { "stay (80000)" }
    }
  })
}

test "access points that report at once each see their own bar, and none is lost" {
  with_server(() => {
    channels = [ghz_5(50, 160), ghz_5(114, 160), ghz_5(138, 80)]
    currents = [ghz_5(52), ghz_5(100), ghz_5(140)]
    replies = simulate(only: [], () => tasks.map_index(3, i => {
      from = "room-{i}"
      (send(radar(channels[i]), from).summary(), send(scan(currents[i]), from).summary())
    }))

    expect replies.all(((report, advice)) => {
      report == "barred" and (advice.starts_with("move") or advice.starts_with("no_channel"))
    })

    expect send(scan(ghz_5(36))).summary() == "no_channel for radar (20000)"
  })
}

// Where radar is heard, and which channels of 20 MHz that takes in.
table Radar | number: u16 | width: Width | takes_in: List<Int> {
  low       | 52          | 20           | [52]
  high      | 60          | 20           | [60]
  between   | 58          | 20           | [56, 60]
  wide      | 54          | 40           | [52, 56]
  beside    | 48          | 20           | []
}

type Action =
  | report(Radar)
  | pause
  | crash
  | power_cut
  | shutdown
  | set_date(forward: Bool)
  | fill_disk

type Actions = List<Action> where it.size <= 12

// A bar of three minutes is in force after one pause, and is gone from the disk after two.
const pause = 130s

// What's free at the first start. The store only keeps spare room of its own from about 21 MB.
const disk_sizes = [plenty_of_space, 22_000_000, 16_000_000, 1_000_000]

test "the server agrees with a plain list of bars" (actions: Actions, disk: u8) {
  choices = [52, 56, 60]
  region = table_barring_for(3, table_of(choices, width: 20))
  with_free_space(disk_sizes[disk % disk_sizes.size], region, () => {
    var pauses_left = Map<Radar, Int>()
    for action in actions {
      match action {
        :report(found) => {
          bar(ghz_5(found.number, found.width))
          pauses_left[found] = 2
        }
        :pause => {
          wait(pause)
          for _, edit left in pauses_left { left -= 1 }
          pauses_left.retain((_, left) => left > 0)
        }
        :crash | :power_cut | :shutdown => {
          if action is :crash { kill() }
          if action is :power_cut { power_loss() }
          start([])
          for _, edit left in pauses_left { left = 2 }
        }
        :set_date(forward) => move_clock(if forward { 24h } else { -24h })
        :fill_disk => set_free_space(0)
      }

      free = choices.filter(number => not pauses_left.any((found, _) => found.takes_in.has(number)))
      for number in choices {
        expect send(scan(ghz_5(u16(number)))).summary() == match free.first() {
          none => "no_channel for radar (20000)"
          some(_) if free.has(number) => "stay (20000)"
          some(first) => "move to {first}/20 for radar (20000 to 20000)"
        }
      }
    }
  })
}
