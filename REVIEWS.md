# Reviews

## 2027-01-07, of 44f7afc
**No bug found.**

### What I tried
All on the built server, over UDP.
- **Advice.** About 90,000 random requests, under 150 tables, margins and values of `--confirm`, against a separate model of README.md and NOTES.md. They had all three bands, ties, repeats, mixed case, transmitters, bars, moves under way, resent and invalid scans, and more than 64 radios. Every reply matched.
- **Odd input.** Empty, binary and deeply nested datagrams, huge names, values at and past each limit, bad tables and options, clients that leave before their reply, and a log that nobody reads. None stopped the server.
- **Time and crowds.** A bar and a move each ended on time by the real clock. Three radios that scanned at once were spread out in 30 of 30 tries. The largest scans took under 10 ms with a full memory, and after 75,000 reports the server had peaked at 10 MB.
- **Saved bars.** 40 kills during bursts of reports lost none of 872 acknowledged bars. I also tried a second server on the same folder or port, a linked folder, each file cut, altered or removed, and the folder removed or replaced while in use.

I didn't try a full disk, a power cut or a change of date.

### For the owner to decide
These could hurt a user. Each is as a ticket or the notes have it, or takes outside damage to the data. The table has 42 and 58 at 80 MHz, and the scan is from 42. Unless it says otherwise, a neighbor is on 42, at -45 dBm and 20% busy.

1. **Some damage to the saved data loses bars, and the server still starts.** Report radar on 52, get `barred`, kill the server, and cut the last 40 bytes of text from `state.1`. It starts, and a radio on 58 is told to `stay`. The log mentions incomplete lines but no bar, and can be silent about the cut. It looks like a write that never finished. After a clean stop, such a cut gives exit code 4.
2. **So does replacing the `--data` folder with a copy while the server runs.** Later reports get `barred`, but go to the old folder, and a restart loses them with no warning.
3. **A radio's extra network can hide its real load.** N1 is 90% busy with the transmitter T: `move` (42,105 to 80,000). Add N2, with T, at -44 dBm and 0% busy: `stay` (78,431). With N2 on 155 instead, 42 scores 80,000 and has no sources. N2 wins by 1 dB, though both are at full strength. So an access point mustn't give two radios in one box the same `transmitter`.
4. **A mover's network that's missing from `own` can hide its move.** With `--confirm 1`, the radio N2 is told to move to 58. Another named radio hears N2, and N1 with the transmitter N2, both 50% busy. It's sent to 58 as well, which shows no sources. Without N1 it stays. Likewise a radio that lists a 50% busy network with its own name as the `transmitter`, but not in `own`, is sent from 42 to 58 and then back.
5. **Listings that disagree about a transmitter bring back the needless move** (the open question in NOTES.md). N1 to N3 have T, and a stranger is on 58: `stay`. List N2 and N3 again at -44 dBm with no `transmitter`: `move` (50,000 to 66,666). A chain does the same: N1 gives T, N2 gives N1, and N3 gives N2.
6. **One bad listing costs a radio all advice, even of radar.** With 36 barred, a scan that lists a neighbor with a `width` of 10, or a `busy` of 101, is `invalid`, and the radio isn't told to leave. Rule 7 covers only odd channel numbers.
7. **An `id` of 2^63 or more gets no reply,** and a radar report with one bars nothing. README.md says only "integer", and half of all random unsigned 64-bit ids are that large.

The limits that the owner has already settled behave as README.md says. I tried a late copy of a scan, an `id` that never changes, a stranger's report, and a report with an unknown field.

## 2027-01-07, of 818eeab
**Two bugs, both in what NOTES.md promises of a full disk.** The first can lose a bar, though not silently. I found no wrong advice from a running server.

The table has 42 and 58 at 80 MHz, unless it says otherwise. Radar is reported at 20 MHz, and a neighbor is at -45 dBm and 50% busy.

### Bugs
1. **On a disk with under 21 MB free, bars aren't saved once it fills up.** A router's flash can easily be that small.
   - **Input.** Start with a new `--data` folder and 16 MB free. Let other files fill the disk. Report radar on 100, 45 times, and then on 52. Kill the server, start it again, and scan from 58.
   - **Right answer.** `barred` for 52, and then `move` to 42 for `radar`. NOTES.md says "If the disk fills up, bars are still saved", and its exceptions are 18,000 reports and a disk that was full at the start. README.md lists the same as tested.
   - **What it did.** `not_saved` for 52, and again two minutes later. After the restart, the radio was told to `stay` on 58, where the radar was. The log says at startup that "no space is being reserved", but speaks of removals and sign-ins, not bars.
   - It's the same with 1, 8, 20 and 21 MB free, and right with 22 MB. It also shows in a scenario test, on the very first report: start on an empty folder with `set_free_space(16_000_000)`, and then call `set_free_space(0)`.
2. **The reserve lasts for about 10,000 reports, not 18,000.** This is minor, and the figure may be all that's wrong.
   - **Input.** Start with plenty of room, report once, let other files fill the disk, and keep reporting radar on 52.
   - **Right answer.** `barred` about 18,000 times, as NOTES.md says.
   - **What it did.** `not_saved` after 10,159. A scenario test doesn't show it, and gets 18,743.

### What I tried
I looked where the last review didn't. It's all on the built server, but the disk's faults and the clock's jumps were put in by a tracer, at its system calls. No real disk was filled, and no real power was cut.
- **A failing disk.** 570 runs with an error or a kill at one write, sync or read, or at all from there on, from new, killed and cleanly stopped data. Each restart worked, and had every acknowledged bar. With a sync stalled for 40 seconds, scans were answered until 64 reports were waiting, which is better than NOTES.md says.
- **Power cuts and stops.** 60 cuts that kept only what had been synced, among reports, expiries and cleanups, lost none of 725 bars. Nor did 30 SIGTERMs during bursts lose any of 926.
- **The date.** Jumps to and from 1970, and up to 200 years ahead, while running and across restarts, and 11 years of uptime. No bar ended early.
- **Earlier versions.** 20,000 requests with no `transmitter` got the same bytes from the build before this ticket, and 20,000 with no `radio` either from the first version. Saved bars survive an upgrade from each, and going back.
- **Homes that follow the advice.** In 600 homes, two to four named radios scanned in step among 30 neighbors. All of them settled.
- **Other things.** IPv6, other signals, other files in the `--data` folder, other spellings of JSON numbers and names, and README.md's example as it's written.

### For the owner to decide
These are new, and the last review's seven still stand.

1. **A radio can be sent to a channel that it can't use.** Rule 2 says that it never is, but a scan gives only a band and a `max_width`. Add 106 to the table, and bar 52. A radio on 58 with a neighbor on 42 is sent to 106. If it only covers 36 to 64, as one radio of a tri-band box often does, it has no way to ask for 42.
2. **A placeholder `transmitter` hides real neighbors.** A radio on 42 lists three there at 90% busy, and one on 58 at -44 dBm and 10%: `move` (21,621 to 72,727). If its access point writes `00:00:00:00:00:00` for "unknown" on all four, since `null` is refused, it's `stay` (80,000).
3. **A mover's next scan ends its move, though the others may not have heard it yet.** With `--confirm 1`, A and B are on 42 and list each other. A is sent to 58, and scans from there at once. B's scan, taken before A left, is then sent to 58 too.
4. **Two radios that share a name never move for gain.** If a box gives one `radio` for both bands, and they scan in turn, each breaks the other's row. With the sample table, the one on 42 with a neighbor there still had `waiting` 2 after ten scans.
5. **A disk that can't be written at startup means no advice at all.** The server exits with code 1 if the disk is read-only or its syncs fail, though the saved bars are whole. So it does with a new folder on a full disk, which README.md's cure for damaged data can lead to. There NOTES.md has reports get `not_saved`.
6. **A `--data` folder that isn't there starts with no bars,** as when the flash isn't mounted yet. Bar 52, stop the server, rename the folder and start it: a radio on 58 is told to `stay`. The log warns, and `DATA_THERE=1` makes it refuse to start, but README.md doesn't mention that.
