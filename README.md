# Wireless Channel Adviser

A UDP server for a home router. Each mesh access point sends the networks that it hears, and is told to stay or move, with a width and the main sources of interference. Channels where radar was heard are barred for a time.

    stet build
    tmp/main --listen 127.0.0.1:7411 --region regions/eu.json --data data --margin 20 --confirm 3

`--margin` is the gain that a move has to exceed, as a percentage of the current channel's score (20 by default). `--confirm` is how many of a named radio's scans in a row have to show such a gain, from 1 to 100 (3 by default). `--data` is where bars are kept across restarts. There's no sign-in, so listen only on the mesh's own network.

`--region` is the regional table: the channels to choose from, and how many minutes radar bars one. [regions/eu.json](regions/eu.json) is a sample, and no authority on the law.

## Protocol
A request is one JSON object in one datagram, and so is its reply, which repeats the request's integer `id`. If no reply comes, send the request again.

A channel has a `band` (`"2.4"`, `"5"` or `"6"`), a `width` in MHz, and the `number` at the **center** of that width. So 36 to 48 bonded together are `{"band":"5","number":42,"width":80}`. A neighbor's `number` needn't be a standard one for its width, and it counts by the frequencies around that center.

With the server running, try this in bash:

```bash
exec 3<>/dev/udp/127.0.0.1/7411
ask() { echo $1 >&3; timeout 2 dd bs=64k count=1 status=none <&3; echo; }

ask '{"type":"radar","id":1,"channel":{"band":"5","number":64,"width":20}}'
ask '{"type":"scan","id":2,"max_width":80,"current":{"band":"5","number":58,"width":80},
  "neighbors":[{"bssid":"02:1a:2b:3c:4d:5e","channel":{"band":"5","number":36,"width":20},"signal":-70,"busy":40}]}'
```
```json
{"type":"barred","id":1,"channel":{"band":"5","number":64,"width":20},"minutes":30}
{"type":"move","id":2,"reason":"radar","current":{"channel":{"band":"5","number":58,"width":80},"score":80000,"sources":[]},"target":{"channel":{"band":"5","number":106,"width":80},"score":80000,"sources":[]}}
```

A **radar** report bars its channel for every access point. A **scan** is from one radio, and has its `current` channel, the `max_width` that it can use, and its `neighbors`, each with a `signal` in dBm and the percentage of time that it's `busy`. It may list under `own` the BSSIDs that move with the radio, which don't count against it. It may also name its `radio` by a BSSID, which counts as listed in `own`.

A radio that covers only part of its band gives `min_mhz`, `max_mhz` or both: integers for the lowest and highest frequency that it can use, such as 5170 and 5330 for channels 36 to 64. It's then only told to use a channel whose whole width lies within them, and which may end exactly at one. They change no score, and leave out no neighbor. The scan is `invalid` if `current` doesn't lie within them, or if either is anything but an integer, `null` included.

| Reply | Fields | Meaning |
|-|-|-|
| `stay` | `current` | No move is worth its disruption. |
| `stay` | `current`, `waiting` | A move looks worth it, but that many more scans have to confirm it. |
| `move` | `reason`, `current`, `target` | The reason is `gain`, `radar` or `not_in_table`. |
| `no_channel` | `reason`, `current` | Nothing in this band is permitted. Stop sending, and scan again later. |
| `barred` | `channel`, `minutes` | The bar is in force, and on disk. |
| `not_saved` | | The bar is in force, but a restart could lose it. Report it again. |
| `invalid` | `message` | A field is missing, unknown or out of range. A neighbor's numbers may be out of range, as below. |

## Odd listings
A neighbor's `number` is from 0 to 65,535, its `width` is 20, 40, 80, 160 or 320, its `signal` is from -128 to 127, and its `busy` is from 0 to 100. A listing with any other integer in one of those is left out, as if it hadn't been sent, and that network's other listings still count.

The advice then has one more field, `ignored`: how many different BSSIDs had a listing left out, whatever their band or owner. Anything else that's wrong, even in such a listing, makes the scan `invalid`.

## Networks that share a radio
One radio next door often announces several networks, each reporting the same busy time. So a neighbor may have a `transmitter`: a BSSID, in either case, that names the radio it comes from, and that needn't be in the scan. Without the field, a network's transmitter is its own `bssid`, and so it is with `00:00:00:00:00:00` or `ff:ff:ff:ff:ff:ff`, which mean that it's unknown. Any other value, `null` included, makes the scan `invalid`.

```json
{"bssid":"02:1a:2b:3c:4d:5f","transmitter":"02:1a:2b:3c:4d:5e","channel":{"band":"5","number":36,"width":20},"signal":-70,"busy":40}
```

Networks with the same transmitter count as one neighbor. The strongest of them counts, then the busiest, then the one with the lowest BSSID, and `sources` name it by its `bssid`. The others add no load, on any channel.

Networks in another band, and the radio's own, are left out before that choice. A network that's listed twice has the transmitter of its strongest listing. `own`, `radio` and moves under way go by `bssid` alone, so list all of a radio's networks in `own`.

## Named radios
A scan without `radio` is answered by itself, and leaves nothing remembered. One with it is advised as part of the mesh.

**Moves under way.** When a named radio is told to move, for any reason, that move is under way for two minutes. A scan from the target that gets `stay`, with or without `waiting`, leaves it as it was, and any other valid scan from that radio ends or replaces it. In other named radios' scans in that band, a neighbor that was in the mover's `own` then counts on the target, with the signal and busy time that it was heard at, and `sources` show it there. A mover that a scan doesn't list adds nothing. A move doesn't count while any part of its target is barred, and of several with the same BSSID, the latest decides.

**Confirmed moves.** A scan *calls for a move* if, with those moves counted, its answer would be `move` for `gain`. The move is only advised once `--confirm` of the radio's scans in a row, all with the same `current`, have called for one, and its target is the latest scan's. Until then the reply is `stay`, with `waiting`. Any other scan from that radio breaks the row. `no_channel`, and moves for `radar` or `not_in_table`, never wait.

**Resent scans.** A scan with the same `radio` and `id` as that radio's last one takes its place in the row, and is answered afresh, by the bars and moves in force now. A `move` starts its two minutes again. So **each new scan needs a new `id`**: a radio that always sends the same one is kept waiting for good. Resend only the latest scan, since an older one counts as new.

**Memory.** The server remembers the rows and moves of the 64 radios that scanned last, until it restarts. An `invalid` request changes nothing, and nor does setting the date. Scans that arrive together are answered one after another.

## Scores
`current` and `target` each have a `channel`, its `score`, and as `sources` the three neighbors, at most, with the heaviest `load` on it. A load is in thousandths of the air time, rounded up, and is the product of:
- **overlap:** the MHz that the two channels share, over the narrower one's width
- **strength:** from 0 at -95 dBm, rising evenly to 1 at -45 dBm and above
- **busy time:** at least 2%, for beacons

A score is the radio's share of the channel in kHz: the width × 1000 / (1000 + the sum of the loads), rounded down. So a clear 40 MHz channel scores 40,000, as does 80 MHz shared with one close neighbor that's always busy.

## Limits
- Anyone who can reach the port can bar a channel, or scan in any radio's name.
- An access point only learns of another's radar at its next scan.
- Radios without names that scan in step can be sent to the same channel, again and again.
- A router can't tell how long it was off, so a restart starts each saved bar again, for the time that the table gives then. Lowering `bar_minutes` shortens it, and a router that restarts more often than `bar_minutes` never ends it.
- At 20 MHz, any number in the band's range is taken for a channel. Check the table for typos, and report radar with its true width.
- A radar report with an unknown or repeated field bars nothing. Only `barred` or `not_saved` means that the bar is in force.
- An `id` has to fit in a signed 64-bit integer. With a larger one there's no reply, and a report bars nothing.
- Each radio needs a name of its own. Two that share one, as in a box's two bands, break each other's rows and never move for gain.
- A transmitter's strongest network stands for it, even if a weaker one is busier or on another channel. So don't give two radios in one box the same `transmitter`.
- Networks of one radio count apart if their strongest listings give different transmitters, or give each other in a chain.
- A mover's network that's missing from its `own` counts against it, and can hide its move from the others.
- The server exits with code 1 at startup if the disk is read-only or its syncs fail, or if the `--data` folder is new and the disk is full.
- If the `--data` folder is missing, as when the flash isn't mounted yet, the server starts with no bars. After the first start, set `DATA_THERE=1` in its environment, and it refuses to start instead.

### If the disk is full
The server sets 512 KB aside in the `--data` folder, so give it 1 MB free when it first starts. When other files have filled the disk, it frees 64 KB of that to save a bar, rewrites its data and takes back what's left. So reports don't use the reserve up, and their number has no limit, even after a restart on the full disk.

The space is free for up to about a tenth of a second, and whatever another program takes in that time is lost to the reserve. Reports get `not_saved` if it takes all 64 KB, if the reserve is gone or there was never room for it, or if the file system takes no writes even then. Such a bar is saved within a minute of there being room.

### If the saved data is damaged
The server exits with code 4 at startup, and gives no advice. Move the `--data` folder aside, and start it again. The folder holds no data but the bars, which are then lost. So first leave the server off for `bar_minutes`, or else report each recent radar again before any access point scans.

Not all damage is noticed. If the end of the data is lost after a crash or a power cut, the server starts without the bars that were there. And don't move or replace the folder while the server runs, or a restart loses the bars that were reported after that.

## What's proved and what's tested
The proofs assume that Stet's libraries work, including the store that keeps bars on disk. They're about the answers that are given. Except where it's said below, they don't rule out a panic in place of an answer.

### Proved of the advice
A channel is *permitted* if it's in the table, in the radio's band, no wider than `max_width`, within any `min_mhz` and `max_mhz`, and clear of every bar. A network *competes* if it's heard in the radio's band and isn't the radio's own. For every scan without `radio`, and every table, margin and list of bars:
- No MHz of a recommended channel is barred or outside the scan's limits, whether the advice is to stay or to move. The claims have their own statement of each channel's frequencies, apart from the code's.
- A recommended channel is permitted, and there's `no_channel` only if none is.
- A move from a permitted channel is advised exactly when the gain exceeds the margin, and any move is to the best-scoring permitted channel.
- The `reason` is `radar` if the current channel overlaps a bar, or else `not_in_table` if it isn't listed, or else `gain`.
- No network counts twice. Only its strongest listing in the band can count, and that listing alone gives its transmitter.
- Repeating or reordering a scan's listings changes nothing in the advice.
- Of the competing networks with one transmitter, exactly one counts: the strongest, then the busiest, then the one with the lowest BSSID. In a scan with no `transmitter`, every competing network counts.
- Another network from the same transmitter changes no channel's score or sources, unless it takes the place of the one that counts.
- Loads and scores follow the formulas above, and `sources` are the three heaviest loads, in order, with no network named twice.

### Proved of named radios
For every named scan, whatever is remembered:
- No MHz of a recommended channel is barred or outside the scan's limits. It's a permitted one, and there's `no_channel` only if none is.
- The answer is the advice above, with the other radios' moves counted. The one difference is that a move for `gain` is held back until it's confirmed: the reply is `stay`, and `waiting` is the number of scans still needed. No other advice has `waiting`.
- A permitted channel is left only once the radio's last `--confirm` scans, all from that channel, have each shown a gain above the margin. A scan with the last one's `id` replaces it in that count.
- A `move` answer puts a move under way: to that target, for two minutes, for the scan's `own` and `radio`. A `stay` on that target leaves the move as it was, and any other answer ends it.
- A network counts where it was heard, unless another radio that owns it has a move under way to an unbarred channel in this band. Then it counts on the target of the latest such move.
- Moves don't change which networks count, or their signal or busy time. Repeated listings still change nothing.
- Other radios and their moves are remembered as they were, except that a 65th displaces the one whose last scan is oldest.
- Working out the answer can't panic, short of a row of 2^56 scans.

### Proved of the server
- Each request that's handled gets one reply, which is sent to its sender, and is written from its own id and answer. Nothing else is sent.
- Once a scan has been read, a listing is left out exactly if one of its numbers is out of range, and the reply has `ignored` exactly if one was. The others count as they were sent, except that a blank `transmitter` is none.
- A scan's answer is that advice, by the table and options that were read at startup, and by all the bars in force as it's answered.
- All requests share one memory of the radios. A valid named scan is answered from it and recorded in it in one step, once, by the steady clock. No other request changes it.
- A report bars its own channel and no other, for the table's whole time, before the wait for the disk. A later report never shortens a bar.
- `barred` names that channel and that time. It's only the answer once the step that saves the bar has finished without an error, and `not_saved` only if that step failed. That the bar is then on disk is only tested.
- No request is answered until each saved bar is back in force, for the table's whole time. That a restart bars no other channel is only tested.
- The cleanup that takes ended bars off the disk picks only those that had ended when it looked, and keeps any that's been saved again since. If it finishes without an error, it has also run the saving step for each bar in force that it found missing.

### Only tested
- **Reading requests and writing replies.** The proofs don't cover receiving a datagram, or what its JSON means. So these are tested: which datagrams count as requests, which requests are `invalid`, that a BSSID is the same in either case, that integers of any size are read, the count in `ignored`, and the text of each reply. So are reading the options and the table, and the defaults for `--margin` and `--confirm`.
- **The standard.** Which wide channels exist, and that the frequencies in the claims are those of IEEE 802.11, are tested against values that were written out by hand. At 20 MHz, any number in the band's range is accepted.
- **The table's order.** A tie is proved to go to the first of the table's channels as they were loaded. That loading keeps the file's order is tested.
- **Bars over time.** The proofs cover one step at a time. That the steps together keep a bar through restarts, power cuts, a failing disk, a change of date, and a report that races its removal, is tested on the running server in simulation. So is that an ended bar leaves the disk, and that the cleanup removes no more than it picked.
- **A full disk.** In simulation, 1,000 reports are saved after other files have filled a disk that had 1 MB free. So is a bar on every channel, with power cuts among them, while other files take what's free after each. No real disk has been filled.
- **Named radios over time.** The steps above are proved one by one. Long runs of them are compared with a log of every scan. Scans that arrive together, a change of date, and that a restart forgets every radio, are tested on the running server in simulation.
- **Size.** A script gives the built server the largest scans, with and without `transmitter` and odd listings, a memory full of the largest moves, a crowd and a kill.

Ranges in requests and in the table are checked at run time, as they're read. Nothing checks that the scores predict how real radios behave.
