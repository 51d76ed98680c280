// Saving bars on a disk that's full, slow or failing.
import sim
import tasks
import server/scenarios {
  kill, power_loss, read_file_bytes, remove_file, set_disk_fault, start, stored_rows, wait,
}
import ../channels { Band, Channel, Span, exists }
import ../helpers { ghz_2_4, ghz_5, ghz_6 }
import ./harness {
  bar, ch106, ch58, off_radar, plenty_of_space, radar, scan, send, set_free_space,
  table_barring_for, two_channels, with_free_space, with_server,
}

with scenarios

fn every_channel() -> List<Channel> {
  Band.all.flat_map(band => {
    [20, 40, 80, 160, 320].flat_map(width => {
      List
        .filled_by(256, i => u16(i))
        .filter(number => exists(band, number, width))
        .map(number => Span { band, number, width })
    })
  })
}

// Other files have filled the disk, and the reserve makes room.

test "a bar survives a restart, though other files have filled the disk" {
  with_server(() => {
    set_free_space(0)
    bar(ghz_5(64))
    power_loss()
    start([])
    expect send(scan(ch58)).summary() == off_radar
  })
}

test "a small disk that other files have filled takes 1,000 reports, and keeps the last" {
  set_time_limit(120s)
  with_free_space(each(1_000_000, 16_000_000), two_channels, () => {
    set_free_space(0)
    for _ in 0..999 { bar(ghz_5(100)) }
    bar(ghz_5(52))
    kill()
    set_free_space(0)
    start([])
    expect send(scan(ch58)).summary() == off_radar
  })
}

test "an ended bar is removed, though other files have filled the disk" {
  with_free_space(each(1_000_000, plenty_of_space), table_barring_for(1), () => {
    set_free_space(0)
    bar(ghz_5(64))
    wait(2m + 5s)
    expect stored_rows("bars").is_empty()
  })
}

test "a reserve that there was no room for is set aside within a minute of there being some" {
  with_free_space(10_000, () => {
    set_free_space(1_000_000)
    wait(1m + 1s)
    expect read_file_bytes("data/reserve")?.size == 512 * 1024
  })
}

test "reports don't use up the reserve, though other files take what's free after each" {
  with_free_space(each(1_000_000, plenty_of_space), () => {
    for _ in 0..200 {
      set_free_space(0)
      bar(ghz_5(64))
    }

    // The store may be holding the last loan as its own spare room.
    expect (read_file_bytes("data/reserve")?.size else 0) >= (512 - 64) * 1024
  })
}

test "every channel's bar is saved, though other files take what's free after each report" {
  set_time_limit(120s)
  with_free_space(each(1_000_000, plenty_of_space), () => {
    for at, channel in every_channel() {
      if at % 100 == 99 { power_loss() }
      set_free_space(0)
      if at % 100 == 99 { start([]) }
      bar(channel)
    }

    power_loss()
    set_free_space(0)
    start([])
    expect stored_rows("bars").size == every_channel().size
  })
}

test "access points that report at once on a small, full disk all have their bars saved" {
  with_free_space(1_000_000, () => {
    set_free_space(0)

    // The reports take turns, so one task that's resumed seconds late would time out the others.
    sim.set_max_delay(50ms)
    replies = simulate(
      only: [],
      () => tasks.map_index(4, i => send(radar(ghz_5(u16(52 + 4 * i))), "room-{i}").summary()),
    )
    expect replies.all(reply => reply == "barred")
    power_loss()
    start([])
    expect stored_rows("bars").size == 4
  })
}

// The disk takes no writes at all, so a bar is only saved later.

test "a server that starts with no space or reserve heeds every bar, and saves once there's room" {
  with_server(() => {
    bar(ghz_5(64))
    power_loss()
    remove_file("data/reserve")  // Earlier versions kept none.
    set_free_space(0)
    start([])
    expect send(radar(ghz_5(100)), from: "attic").summary() == "not_saved"
    for current in [ch58, ch106] { expect send(scan(current)).summary() == off_radar }

    set_free_space(plenty_of_space)
    wait(2m)
    power_loss()
    start([])
    for current in [ch58, ch106] { expect send(scan(current)).summary() == off_radar }
  })
}

test "radar is heeded while the disk is full, and saved once there's room" {
  with_server(() => {
    set_disk_fault(:full)
    expect send(radar(ghz_5(64)), from: "attic").summary() == "not_saved"
    expect send(scan(ch58)).summary() == off_radar

    set_disk_fault(:ok)
    wait(2m)
    power_loss()
    start([])
    expect send(scan(ch58)).summary() == off_radar
  })
}

test "a bar is saved after a long outage of the disk, and is heeded all through it" {
  fault = each(scenarios.DiskFault.full, :error)
  with_server(() => {
    set_disk_fault(fault)
    expect send(radar(ghz_5(64)), from: "attic").summary() == "not_saved"
    wait(3m)
    expect send(scan(ch58)).summary() == off_radar

    set_disk_fault(:ok)
    wait(1m + 1s)
    power_loss()
    start([])
    expect send(scan(ch58)).summary() == off_radar
  })
}

test "every channel there is can be barred on a full disk, and all are saved in one pass" {
  with_server(() => {
    set_disk_fault(:full)
    for channel in every_channel() {
      expect send(radar(channel), from: "attic").summary() == "not_saved"
    }

    set_disk_fault(:ok)
    wait(1m + 1s)
    power_loss()
    start([])
    expect stored_rows("bars").size == every_channel().size
    for current in [ghz_2_4(6), ghz_5(36), ghz_6(5)] {
      expect send(scan(current)).summary() == "no_channel for radar (20000)"
    }
  })
}

test "a restart on a full disk still brings back the bars" {
  with_server(() => {
    bar(ghz_5(64))
    power_loss()
    set_disk_fault(:full)
    start([])
    expect send(scan(ch58)).summary() == off_radar
  })
}

// Other faults

// A sync holds up the server's one core, so scans wait for it too.
test "a slow disk delays replies, but loses none" {
  with_server(() => {
    set_disk_fault(:slow(50ms))
    replies = tasks.map_index(70, i => send(radar(ghz_5(64)), "room-{i}").summary())
    expect replies.all(reply => reply == "barred")
    expect send(scan(ch58)).summary() == off_radar
  })
}

test "whatever fails, an acknowledged bar is kept" {
  is_small_and_full = each(false, true)
  with_free_space(if is_small_and_full { 1_000_000 } else { plenty_of_space }, () => {
    if is_small_and_full { set_free_space(0) }
    channels = [ch58, ch106]
    replies =
      simulate(() => tasks.map_index(2, i => send(radar(channels[i]), "room-{i}").summary()))
    power_loss()
    start([])
    for i, reply in replies {
      if reply == "barred" { expect send(scan(channels[i])).summary() == off_radar }
    }
  })
}
