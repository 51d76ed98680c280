# Notes

## Open questions
None.

## What must always hold
1. I'm never told to use a channel that overlaps a barred one anywhere across its width, not even by being told to stay, and whatever the server remembers.
2. I'm only told to use a channel that's in my region's table and that my radio can use, with no frequency outside the limits that my scan gives.
3. If my channel is permitted, I'm told to move only when the gain exceeds the margin. My named radio has to show such a gain in the set number of scans in a row, and resending its latest scan never hurries that.
4. A neighbor counts once, even if my scan lists it twice. If my scan says that several networks share a transmitter, they weigh what one of them does: the strongest, then the busiest, then the one with the lowest BSSID.
5. A bar lasts its whole time, even if the router's date is set, or it restarts after other files have filled its small disk. A restored bar's whole time is what the table says at the restart. If the server started with 1 MB or more free, at least 1,000 reports get `barred` once the disk is full.
6. I'm told that there's no channel only when none is permitted, and a move is always to the best one.
7. No number that a neighbor announces can keep me from getting advice.
8. However close together my named radios scan, each is advised knowing where the others have just been sent.

## Other rules
These are the ones that neither SPEC.md nor README.md gives.

### Requests
- A datagram gets no reply unless it's JSON with an `id`, a `type` of `scan` or `radar`, and no field that's given twice. The largest holds about 650 neighbors, or 480 if each has a `transmitter`.
- An integer is written with no point, exponent or quotes. So a listing whose `busy` has 400 digits is left out, but a `busy` of 50.0 makes the scan `invalid`.
- A radio's own channel, a radar's or the table's has to be at a standard center if it's 40 MHz or more. If not, the request is `invalid`, as it is for a `max_width` below the current width, or a `radio` of `null`.
- The table is read once, at startup, and has to list at least one channel.

### Advice
- The gain is measured between the rounded scores. So 16,666 to 20,000 exceeds a margin of 20%, though it's exactly 20% before rounding.
- A change of width alone is a move, and has to beat the margin too.
- Channels that only touch at an edge don't overlap.
- Of a network's equally strong listings the busiest counts, then the widest and the highest numbered. After that, one with a transmitter other than itself counts, and then the one with the highest transmitter.
- Sources with the same load go in order of BSSID, and a neighbor with no load isn't one.

### Named radios
- A move under way only shifts a listing that counts. So one of the mover's networks that's heard only in another band, that's in the scanning radio's own `own`, or that's passed over for another with its transmitter, still adds nothing.
- Another radio's move counts even if its target is outside the scanning radio's limits.
- A move whose target was barred counts again if the bar ends within its two minutes.
- A scan is from a move's target only if its `current` has the target's band, number and width. It doesn't change which networks the move takes along, or make it the latest move.
- A resent scan takes the last one's place even if its contents differ. So it can break a row, or mend one that its first copy broke.
- A 65th radio's scan is answered before the oldest radio is displaced, so that radio's move still counts in it.

### Bars and the disk
- Radar can be reported on any channel, even one that isn't in the table. Each report starts the bar's time again.
- A bar stays saved for up to a minute after it ends, or longer if the disk is failing.
- The reserve on disk is topped up at startup, after each save and every minute. Until it's whole, it takes all the space that's free.
- A report waits for the disk, and scans do too once 64 reports are waiting.
