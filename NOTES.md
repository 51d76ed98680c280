# Notes

## Open questions
- **Who may report radar?** The spec names no sign-in, so anyone who can reach the port can bar a channel. Listen only on the mesh's own network.
- **Should access points be told of a bar at once?** The spec has the server answer scans, so another access point learns of a bar at its next scan.
- **Should two access points be kept from moving to the same channel?** Each is advised from its own scan alone. If they scan at different times, the second hears where the first has gone.

## What must always hold
1. I'm never told to use a channel that overlaps a barred one anywhere across its width, not even by being told to stay.
2. I'm only told to use a channel that's in my region's table, and that my radio can use.
3. If my channel is permitted, I'm told to move only when the gain exceeds the margin.
4. A neighbor that's listed twice in my scan counts once.
5. A bar lasts its whole time, even if the router restarts or its date is set.
6. I'm told that there's no channel only when none is permitted, and a move is always to the best one.
7. A neighbor can't keep me from getting advice by announcing an odd channel number.

## Other rules
- The spec's answers are stay and move. When every channel is barred neither is safe, so there's a third, `no_channel`.
- A radio is never moved to another band, and neighbors in other bands are ignored.
- A change of width alone is a move, and has to beat the margin too.
- A radio leaves a barred channel, or one that isn't in the table, whatever the gain. If it's both, the reason is `radar`.
- Of channels with the same score, the first in the table wins.
- Channels that only touch at an edge don't overlap.
- A neighbor is known by its BSSID, in upper or lower case. Of its listings the strongest counts, then the busiest, the widest and the highest numbered.
- Sources with the same load go in order of BSSID, and a neighbor with no load isn't one.
- A radio's own channel, a radar's or the table's has to be at a standard center if it's 40 MHz or more. If not, the request is `invalid`, as it is for a `max_width` below the current width.
- Radar can be reported on any channel, even one that isn't in the table. Each report starts the bar's time again.
- A restart starts each saved bar's time again, since a router can't tell how long it was off. That time comes from the table as it is then. A bar stays saved for up to a minute after it ends, or longer if the disk is failing.
- If the disk fills up, bars are still saved, in a reserve that's enough for about 18,000 reports. Once that's used up, or if the server starts on a full disk, reports get `not_saved` until there's room.
- All replies wait while a bar is being synced to disk.
- A datagram gets no reply unless it's JSON with an integer `id` and a `type` of `scan` or `radar`, and no field that's given twice. The largest holds about 650 neighbors.
- The table is read once, at startup, and has to list at least one channel.
