# Wireless Channel Adviser

This is a UDP server for a home router with mesh access points. Each access point sends it a *scan*, which lists the networks that one of its radios hears. The server tells that radio to stay or move, gives it a width, and names the main sources of interference. An access point that hears radar reports it, and the server then bars that channel for all of them for a time.

## Running it
Build the server, and start it with the sample table of channels:

```bash
stet build
tmp/main --listen 127.0.0.1:7411 --region regions/eu.json --data data
```

In another bash shell, send a scan from a radio on channel 6 that hears two neighbors:

```bash
exec 3<>/dev/udp/127.0.0.1/7411
ask() { echo $1 >&3; timeout 2 dd bs=64k count=1 status=none <&3; echo; }

ask '{"type":"scan","id":1,"max_width":20,"current":{"band":"2.4","number":6,"width":20},"neighbors":[
  {"bssid":"02:00:00:00:00:0a","channel":{"band":"2.4","number":6,"width":20},"signal":-45,"busy":60},
  {"bssid":"02:00:00:00:00:0b","channel":{"band":"2.4","number":4,"width":20},"signal":-70,"busy":40}]}'
```

The reply, which is broken into lines here, says to move to channel 11. Both neighbors get in the way on channel 6, and the first does so the most.

```json
{"type":"move","id":1,"reason":"gain",
 "current":{"channel":{"band":"2.4","number":6,"width":20},"score":11764,"sources":[
  {"bssid":"02:00:00:00:00:0a","channel":{"band":"2.4","number":6,"width":20},"load":600},
  {"bssid":"02:00:00:00:00:0b","channel":{"band":"2.4","number":4,"width":20},"load":100}]},
 "target":{"channel":{"band":"2.4","number":11,"width":20},"score":20000,"sources":[]}}
```

A radar report needs only a channel:

```bash
ask '{"type":"radar","id":2,"channel":{"band":"5","number":64,"width":20}}'
```
```json
{"type":"barred","id":2,"channel":{"band":"5","number":64,"width":20},"minutes":30}
```

| Option | Meaning |
|-|-|
| `--listen` | Requests come to this address. There's no sign-in, so listen only on the mesh's own network. |
| `--region` | This table lists the channels to choose from, and how many minutes radar bars one (`bar_minutes`). [regions/eu.json](regions/eu.json) is a sample, and no authority on the law. |
| `--data` | Bars are kept in this folder across restarts. Give it 1 MB free when the server first starts. |
| `--margin` | A move has to gain more than this percentage of the current channel's score. It's 20 by default. |
| `--confirm` | This many of a named radio's scans in a row have to show such a gain. It's from 1 to 100, and 3 by default. |

## Requests and replies
A request is one JSON object in one datagram, and so is its reply, which repeats the request's `id`. That's a signed 64-bit integer, and a request with a larger one gets no reply and bars nothing. If no reply comes, send the request again.

A channel has a `band` (`"2.4"`, `"5"` or `"6"`), a `width` in MHz, and the `number` at the **center** of that width. So 36 to 48 bonded together are `{"band":"5","number":42,"width":80}`. A BSSID may be in upper or lower case.

| A scan's field | Meaning |
|-|-|
| `current` | The radio is on this channel. |
| `max_width` | It can use a channel up to this wide. |
| `neighbors` | It hears these networks. Each entry is a *listing*. |
| `own` (optional) | These BSSIDs move with the radio, and don't count against it. |
| `radio` (optional) | This BSSID names the radio, and counts as listed in `own`. See [Named radios](#named-radios). |
| `min_mhz`, `max_mhz` (each optional) | These are the lowest and highest frequencies that it can use, such as 5170 and 5330 for channels 36 to 64. Each has to be an integer and not `null`, and `current` has to lie within them. They change no score, and leave out no neighbor. |

| A listing's field | Meaning |
|-|-|
| `bssid` | This is the network's address. |
| `channel` | Its `number` is from 0 to 65,535, and its `width` is 20, 40, 80, 160 or 320. The number needn't be a standard one for that width, and counts by the frequencies around it. |
| `signal` | It's heard at this many dBm, from -128 to 127. |
| `busy` | It's busy for this percentage of the time, from 0 to 100. |
| `transmitter` (optional) | This BSSID names the radio next door that announces it, and needn't be in the scan. If it's missing, `00:00:00:00:00:00` or `ff:ff:ff:ff:ff:ff`, the network is its own transmitter. Any value that isn't a BSSID, `null` included, is `invalid`. |

A listing with an integer outside those ranges is left out, as if it hadn't been sent, and that network's other listings still count. The advice then has one more field, `ignored`, which says how many different BSSIDs had a listing left out, whatever their band or owner. Anything else that's wrong, even in such a listing, makes the scan `invalid`.

| Reply | Fields | Meaning |
|-|-|-|
| `stay` | `current` | No move is worth its disruption. |
| `stay` | `current`, `waiting` | A move looks worth it, but that many more scans have to confirm it. |
| `move` | `reason`, `current`, `target` | The radio should move to `target`. |
| `no_channel` | `reason`, `current` | Nothing in this band is permitted. Stop sending, and scan again later. |
| `barred` | `channel`, `minutes` | The bar is in force, and on disk. |
| `not_saved` | | The bar is in force, but a restart could lose it. Report it again. |
| `invalid` | `message` | A field is missing, unknown or out of range. The request changes nothing. |

## How the advice is chosen
**Which neighbors count.** Networks in other bands, and the radio's own, are left out first. A network that's listed twice counts once, by its strongest listing, which also gives its transmitter. One transmitter often announces several networks that each report the same busy time, so only one of those counts: the strongest, then the busiest, then the one with the lowest BSSID. The others add no load on any channel.

**Scores.** Each neighbor that counts puts a `load` on a channel, in thousandths of the air time, rounded up. It's the product of three things:
- The overlap is the MHz that the two channels share, over the narrower one's width.
- The strength is 0 at -95 dBm, and rises evenly to 1 at -45 dBm and above.
- The busy time is taken to be at least 2%, for beacons.

A channel's `score` is the radio's share of it in kHz: the width × 1000 / (1000 + the sum of the loads), rounded down. So a clear 40 MHz channel scores 40,000, as does 80 MHz shared with one close neighbor that's always busy. In a reply, `current` and `target` each have a `channel`, its `score`, and as `sources` the three neighbors, at most, with the heaviest loads, each named by its `bssid`.

**Staying or moving.** A channel is *permitted* if it's in the table and the radio's band, is no wider than `max_width`, and overlaps no bar. Its whole width also has to lie within any `min_mhz` and `max_mhz`, though it may end exactly at one.

A move is always to the permitted channel with the best score, and a tie goes to the first in the table. A radio on a permitted channel moves, for the reason `gain`, exactly when the gain exceeds the margin. Any other channel is left whatever the gain, and the reason is `radar` if it overlaps a bar, or else `not_in_table`. If no channel is permitted, the reply is `no_channel`.

## Named radios
A scan without `radio` is answered by itself, and leaves nothing remembered. One with it is advised as part of the mesh.

**Moves under way.** When a named radio is told to move, for any reason, that move is under way for two minutes. In other named radios' scans in that band, a neighbor that was in the mover's `own` then counts on the target, with the signal and busy time that it was heard at, and `sources` show it there. A mover that a scan doesn't list adds nothing. A move doesn't count while any part of its target is barred, and of several with the same BSSID, the latest decides. The mover's next valid scan ends or replaces the move, unless it's from the target and gets `stay`, with or without `waiting`.

**Confirmed moves.** A scan *calls for a move* if, with those moves counted, its answer would be `move` for `gain`. The move is only advised once `--confirm` of the radio's scans in a row, all with the same `current`, have called for one, and its target is the latest scan's. Until then the reply is `stay`, with `waiting`. Any other scan from that radio breaks the row. `no_channel`, and moves for `radar` or `not_in_table`, never wait.

**Resent scans.** A scan with the same `radio` and `id` as that radio's last one takes its place in the row, and is answered afresh, by the bars and moves in force now. A `move` starts its two minutes again. So **each new scan needs a new `id`**, or the radio is kept waiting for good. Resend only the latest scan, since an older one counts as new.

**Memory.** The server remembers the rows and moves of the 64 radios that scanned last, until it restarts. Setting the date changes nothing. Scans that arrive together are answered one after another.

## Limits
### Access points
- Anyone who can reach the port can bar a channel, or scan in any radio's name.
- An access point only learns of another's radar at its next scan.
- Only `barred` or `not_saved` means that a bar is in force. A report with an unknown or repeated field bars nothing.
- At 20 MHz, any number in the band's range is taken for a channel. Check the table for typos, and report radar with its true width.
- Radios without names that scan in step can be sent to the same channel, again and again.
- Each radio needs a name of its own. Two that share one, as in a box's two bands, break each other's rows and never move for gain.
- `own`, `radio` and moves under way go by `bssid` alone, so list all of a radio's networks in `own`. One that's missing counts against the radio, and can hide its move from the others.
- A transmitter's strongest network stands for it, even if a weaker one is busier or on another channel. So don't give two radios in one box the same `transmitter`.
- Networks count apart if their strongest listings give different transmitters, even in a chain, where one gives the other's BSSID and that one gives a third.

### Restarts and saved bars
- A router can't tell how long it was off, so a restart starts each saved bar again, for the time that the table gives then. Lowering `bar_minutes` shortens it, and a router that restarts more often than `bar_minutes` never ends it.
- If the `--data` folder is missing, as when the flash isn't mounted yet, the server starts with no bars. After the first start, set `DATA_THERE=1` in its environment, and it exits with code 2 instead.
- The server exits with code 1 at startup if the disk is read-only or its syncs fail, or if the `--data` folder is new and the disk is full. It exits with code 2 for a bad option or table, and with code 3 if another server is using the folder.
- If the saved data is damaged, the server exits with code 4 at startup. Move the folder aside, and start it again. The folder holds only the bars, which are then lost. So first leave the server off for `bar_minutes`, or else report each recent radar again before any access point scans.
- Not all damage is noticed. If the end of the data is lost after a crash or a power cut, the server starts without the bars that were there. If the folder is moved or replaced while the server runs, a restart loses the bars that were reported after that.

### A full disk
The server sets aside a reserve of 512 KB in the `--data` folder. When other files have filled the disk, it frees 64 KB of that to save a bar, rewrites its data and takes back what's left. So reports don't use the reserve up, and their number has no limit, even after a restart on the full disk.

The space is free for up to about a tenth of a second, and whatever another program takes in that time is lost to the reserve. Reports get `not_saved` if it takes all 64 KB, if the reserve is gone or there was never room for it, or if the file system takes no writes even then. Such a bar is saved within a minute of there being room.

## What's proved and what's tested
`stet prove` checks the proofs, and `stet test --scripts` runs the tests. The proofs assume that Stet's libraries work, including the store that keeps bars on disk. They're about the answers that are given, and don't rule out a panic in place of one, except where that's said below.

### Proved
**The advice.** These hold for every scan, table, margin and list of bars:
- No MHz of a recommended channel is barred or outside the scan's limits, whether the advice is to stay or to move. The claims state each channel's frequencies apart from the code.
- A recommended channel is permitted, and there's `no_channel` only if none is.
- A scan without `radio` follows all of [How the advice is chosen](#how-the-advice-is-chosen): which neighbors count, the loads, scores and sources, when to move, where to and for what reason. So another network from the same transmitter changes no score or source, unless it takes the place of the one that counts.
- Repeating or reordering a scan's listings changes nothing in the advice.

**Named radios.** These hold for each named scan, whatever is remembered:
- Its answer is that same advice, with the other radios' moves counted as described. Moves don't change which networks count, or their signal or busy time.
- The one difference is that a move for `gain` is held back until the radio's last `--confirm` scans, all from that channel, have each shown a gain above the margin. A resent scan replaces the last in that count, and `waiting` is exactly the number still needed.
- A `move` puts a move under way, to that target, for two minutes, for the scan's `own` and `radio`. A `stay` on that target leaves it as it was, and any other answer ends it.
- Other radios and their moves are remembered as they were, except that a 65th displaces the one whose last scan is oldest.
- Working out the answer can't panic, short of a row of 2^56 scans.

**The server.**
- Each request that's handled gets one reply, which goes to its sender, and is written from its own `id` and answer. Nothing else is sent.
- Once a scan has been read, a listing is left out exactly if one of its numbers is out of range, and the answer has `ignored` exactly if one was. The others count as they were sent, except that a blank `transmitter` is none.
- A scan is advised by the table and options that were read at startup, and by all the bars in force as it's answered.
- All requests share one memory of the radios. A valid named scan is answered from it and recorded in it in one step, once, by the steady clock. No other request changes it.
- A report bars its own channel and no other, for the table's whole time, before the wait for the disk. A later report never shortens a bar.
- `barred` names that channel and that time. It's only the answer once the step that saves the bar has finished without an error, and `not_saved` only if that step failed.
- No request is answered until each saved bar is back in force, for the table's whole time.
- The cleanup that takes ended bars off the disk picks only those that had ended when it looked, and keeps any that's been saved again since. If it finishes without an error, it has also run the saving step for each bar in force that it found missing.

### Only tested
- **Reading and writing.** Tests cover which datagrams count as requests, which requests are `invalid`, a BSSID's case, integers of any size, the count in `ignored` and the text of each reply. They also cover the options and their defaults, and reading the table, including that its order is kept.
- **The standard.** Which wide channels exist, and that the claims' frequencies are those of IEEE 802.11, are tested against values that were written out by hand.
- **Bars over time.** The proofs cover one step at a time. Tests of the running server in simulation show that a saved bar is on disk, and lasts through restarts, power cuts, a failing disk, a change of date and a report that races its removal. They also show that a restart bars no other channel, that an ended bar leaves the disk, and that the cleanup removes no more than it picked.
- **A full disk.** In simulation, 1,000 reports are saved after other files have filled a disk that had 1 MB free. So is a bar on every channel, with power cuts among them, while other files take what's free after each. No real disk has been filled.
- **Named radios over time.** Long runs of scans are compared with a log of every scan. Scans that arrive together, a change of date, and that a restart forgets every radio, are tested in simulation.
- **Size.** A script gives the built server the largest scans, with and without `transmitter` and odd listings, a memory full of the largest moves, a crowd and a kill.

Ranges in requests and in the table are checked at run time, as they're read. Nothing checks that the scores predict how real radios behave.
