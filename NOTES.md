# Notes

## Open questions
- **Who may report radar?** The spec names no sign-in, so anyone who can reach the port can bar a channel. Listen only on the mesh's own network.
- **Should access points be told of a bar at once?** The spec has the server answer scans, so another access point learns of a bar at its next scan.
- **Should two access points be kept from moving to the same channel?** Each is advised from its own scan alone. If they scan at different times, the second hears where the first has gone.

## What must always hold
1. I'm never told to use a channel that overlaps a barred one anywhere across its width, not even by being told to stay.
2. I'm only told to use a channel that's in my region's table, and that my radio can use.
3. If my channel is permitted, I'm told to move only when the gain exceeds the margin.
4. A neighbor that's listed twice in my scan counts once.
5. A bar lasts its whole time, even if the router restarts or its date is set.
6. I'm told that there's no channel only when none is permitted, and a move is always to the best one.
