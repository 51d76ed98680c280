# Notes

## Open questions
- **Who may report radar?** The spec names no sign-in, so anyone who can reach the port can bar a channel. Listen only on the mesh's own network.
- **Should access points be told of a bar at once?** The spec has the server answer scans, so another access point learns of a bar at its next scan.
- **Should two access points be kept from moving to the same channel?** Each is advised from its own scan alone. If they scan at different times, the second hears where the first has gone. If two on one channel scan at the same moment, both are sent to the same new one, and then both back, for as long as they keep in step. The server could instead remember its recent advice, but scans would have to say who they're from.
- **Should a bar keep its first length if the table is changed?** A restart times each saved bar by the table as it is then, so lowering `bar_minutes` from 30 to 1 ends a bar that was acknowledged for 30 minutes after one. That's an exception to rule 5. Saving each bar's length would close it, but then a bar that was too long by mistake couldn't be ended by mending the table.
- **Should a bar's time so far count after a restart?** It starts again, so on a router that restarts more often than `bar_minutes`, it never ends: a bar of 24 hours outlasts any number of nightly restarts. Saving the time that's left would cost a write to flash every minute or so.
- **Should the server start if its saved bars are damaged?** It exits with code 4, and there's no advice until someone clears the data folder. It could instead start with every radar channel barred, if the table said which those are.
- **Should a 20 MHz channel have to be a standard one?** Any number in its band's range is taken. So a table with 42 at 20 MHz by mistake has radios sent there, and radar that's reported on 58 at 20 MHz, where 80 was meant, leaves 52 and 64 open. A stricter check would also refuse radar that's reported at its exact frequency.
- **Should a faulty radar report bar its channel anyway?** One with an unknown field is `invalid`, and one with a field given twice gets no reply. Neither bars anything, however often it's sent.

## What must always hold
1. I'm never told to use a channel that overlaps a barred one anywhere across its width, not even by being told to stay.
2. I'm only told to use a channel that's in my region's table, and that my radio can use.
3. If my channel is permitted, I'm told to move only when the gain exceeds the margin.
4. A neighbor that's listed twice in my scan counts once.
5. A bar lasts its whole time, even if the router restarts or its date is set.
6. I'm told that there's no channel only when none is permitted, and a move is always to the best one.
7. A neighbor can't keep me from getting advice by announcing an odd channel number.

## Other rules
- The spec's answers are stay and move. When every channel is barred neither is safe, so there's a third, `no_channel`.
- A radio is never moved to another band, and neighbors in other bands are ignored.
- The gain is measured between the rounded scores. So 16,666 to 20,000 exceeds a margin of 20%, though it's exactly 20% before rounding.
- A change of width alone is a move, and has to beat the margin too.
- A radio leaves a barred channel, or one that isn't in the table, whatever the gain. If it's both, the reason is `radar`.
- Of channels with the same score, the first in the table wins.
- Channels that only touch at an edge don't overlap.
- A neighbor is known by its BSSID, in upper or lower case. Of its listings the strongest counts, then the busiest, the widest and the highest numbered.
- Sources with the same load go in order of BSSID, and a neighbor with no load isn't one.
- A radio's own channel, a radar's or the table's has to be at a standard center if it's 40 MHz or more. If not, the request is `invalid`, as it is for a `max_width` below the current width.
- Radar can be reported on any channel, even one that isn't in the table. Each report starts the bar's time again.
- A restart starts each saved bar's time again, since a router can't tell how long it was off. That time comes from the table as it is then. A bar stays saved for up to a minute after it ends, or longer if the disk is failing.
- If the disk fills up, bars are still saved, in a reserve that's enough for about 18,000 reports. Once that's used up, or if the server starts on a full disk, reports get `not_saved` until there's room.
- All replies wait while a bar is being synced to disk.
- A datagram gets no reply unless it's JSON with an integer `id` and a `type` of `scan` or `radar`, and no field that's given twice. The largest holds about 650 neighbors.
- The table is read once, at startup, and has to list at least one channel.
