# Notes

## Open questions
None.

## What must always hold
1. I'm never told to use a channel that overlaps a barred one anywhere across its width, not even by being told to stay.
2. I'm only told to use a channel that's in my region's table, and that my radio can use.
3. If my channel is permitted, I'm told to move only when the gain exceeds the margin.
4. A neighbor that's listed twice in my scan counts once.
5. A bar lasts its whole time, even if the router restarts or its date is set. A restored bar's whole time is what the table says at the restart.
6. I'm told that there's no channel only when none is permitted, and a move is always to the best one.
7. No number that a neighbor announces can keep me from getting advice.
8. However close together my named radios scan, each is advised knowing where the others have just been sent.
9. My named radio leaves a permitted channel only after the set number of scans in a row have each shown a gain above the margin, and resending its latest scan never hurries that.
10. Nothing that's remembered ever keeps me on a barred channel, or sends me to one.
11. A neighbor's radio weighs no more for announcing extra networks, so long as my scan says that they share it. It weighs what one of them does: the strongest, then the busiest, then the one with the lowest BSSID.
12. A scan with no `transmitter`, or only blank ones (all zeros or all ones), has each of its networks counted by itself.
13. A bar survives a restart, even when other files have filled my router's small disk. If the server started with 1 MB or more free, at least 1,000 reports get `barred` after that.
14. I'm never told to use a frequency outside the limits that my scan gives.

## Other rules
- The spec's answers are stay and move. When every channel is barred neither is safe, so there's a third, `no_channel`.
- A radio is never moved to another band, and neighbors in other bands are ignored.
- The gain is measured between the rounded scores. So 16,666 to 20,000 exceeds a margin of 20%, though it's exactly 20% before rounding.
- A change of width alone is a move, and has to beat the margin too.
- A radio leaves a barred channel, or one that isn't in the table, whatever the gain. If it's both, the reason is `radar`.
- Of channels with the same score, the first in the table wins.
- Channels that only touch at an edge don't overlap.
- A network is known by its BSSID, in upper or lower case. Of its listings the strongest counts, then the busiest, the widest and the highest numbered. After that, one with a transmitter other than itself counts, and then the one with the highest transmitter.
- Transmitters aren't followed in a chain. If N1 gives T and N2 gives N1, those are two transmitters, and both networks count.
- A move under way only shifts a listing that counts. So one of the mover's networks that's heard only in another band, that's in the scanning radio's own `own`, or that's passed over for another with its transmitter, still adds nothing.
- Another radio's move counts even if its target is outside the scanning radio's limits.
- A move whose target was barred counts again if the bar ends within its two minutes.
- A scan is from a move's target only if its `current` has the target's band, number and width. It doesn't change which networks the move takes along, or make it the latest move.
- A resent scan takes the last one's place even if its contents differ. So it can break a row, or mend one that its first copy broke.
- A 65th radio's scan is answered before the oldest radio is displaced, so that radio's move still counts in it.
- A `radio` of `null` is `invalid`.
- An integer is written with no point, exponent or quotes. So a listing whose `busy` has 400 digits is left out, but a `busy` of 50.0 makes the scan `invalid`.
- Sources with the same load go in order of BSSID, and a neighbor with no load isn't one.
- A radio's own channel, a radar's or the table's has to be at a standard center if it's 40 MHz or more. If not, the request is `invalid`, as it is for a `max_width` below the current width.
- Radar can be reported on any channel, even one that isn't in the table. Each report starts the bar's time again.
- A bar stays saved for up to a minute after it ends, or longer if the disk is failing.
- The reserve on disk is topped up at startup, after each save and every minute. Until it's whole, it takes all the space that's free.
- A report waits for the disk, and scans do too once 64 reports are waiting.
- A datagram gets no reply unless it's JSON with a signed 64-bit `id` and a `type` of `scan` or `radar`, and no field that's given twice. The largest holds about 650 neighbors, or 480 if each has a `transmitter`.
- The table is read once, at startup, and has to list at least one channel.
