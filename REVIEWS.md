# Reviews

## 2027-01-07, of 44f7afc
**No bug found.**

### What I tried
All on the built server, over UDP.
- **Advice.** About 90,000 random requests, under 150 tables, margins and values of `--confirm`, against a separate model of README.md and NOTES.md. They had all three bands, ties, repeats, mixed case, transmitters, bars, moves under way, resent and invalid scans, and more than 64 radios. Every reply matched.
- **Odd input.** Empty, binary and deeply nested datagrams, huge names, values at and past each limit, bad tables and options, clients that leave before their reply, and a log that nobody reads. None stopped the server.
- **Time and crowds.** A bar and a move each ended on time by the real clock. Three radios that scanned at once were spread out in 30 of 30 tries. The largest scans took under 10 ms with a full memory, and after 75,000 reports the server had peaked at 10 MB.
- **Saved bars.** 40 kills during bursts of reports lost none of 872 acknowledged bars. I also tried a second server on the same folder or port, a linked folder, each file cut, altered or removed, and the folder removed or replaced while in use.

I didn't try a full disk, a power cut or a change of date.

### For the owner to decide
These could hurt a user. Each is as a ticket or the notes have it, or takes outside damage to the data. The table has 42 and 58 at 80 MHz, and the scan is from 42. Unless it says otherwise, a neighbor is on 42, at -45 dBm and 20% busy.

1. **Some damage to the saved data loses bars, and the server still starts.** Report radar on 52, get `barred`, kill the server, and cut the last 40 bytes of text from `state.1`. It starts, and a radio on 58 is told to `stay`. The log mentions incomplete lines but no bar, and can be silent about the cut. It looks like a write that never finished. After a clean stop, such a cut gives exit code 4.
2. **So does replacing the `--data` folder with a copy while the server runs.** Later reports get `barred`, but go to the old folder, and a restart loses them with no warning.
3. **A radio's extra network can hide its real load.** N1 is 90% busy with the transmitter T: `move` (42,105 to 80,000). Add N2, with T, at -44 dBm and 0% busy: `stay` (78,431). With N2 on 155 instead, 42 scores 80,000 and has no sources. N2 wins by 1 dB, though both are at full strength. So an access point mustn't give two radios in one box the same `transmitter`.
4. **A mover's network that's missing from `own` can hide its move.** With `--confirm 1`, the radio N2 is told to move to 58. Another named radio hears N2, and N1 with the transmitter N2, both 50% busy. It's sent to 58 as well, which shows no sources. Without N1 it stays. Likewise a radio that lists a 50% busy network with its own name as the `transmitter`, but not in `own`, is sent from 42 to 58 and then back.
5. **Listings that disagree about a transmitter bring back the needless move** (the open question in NOTES.md). N1 to N3 have T, and a stranger is on 58: `stay`. List N2 and N3 again at -44 dBm with no `transmitter`: `move` (50,000 to 66,666). A chain does the same: N1 gives T, N2 gives N1, and N3 gives N2.
6. **One bad listing costs a radio all advice, even of radar.** With 36 barred, a scan that lists a neighbor with a `width` of 10, or a `busy` of 101, is `invalid`, and the radio isn't told to leave. Rule 7 covers only odd channel numbers.
7. **An `id` of 2^63 or more gets no reply,** and a radar report with one bars nothing. README.md says only "integer", and half of all random unsigned 64-bit ids are that large.

The limits that the owner has already settled behave as README.md says. I tried a late copy of a scan, an `id` that never changes, a stranger's report, and a report with an unknown field.
