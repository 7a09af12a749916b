# Notes

## Open questions about the spec
- **What shape is the tower?** It's taken to be a box with four walls, since the spec speaks only of
  wall cells. Setbacks, tapers and roof taps aren't supported.
- **Which edges are corners?** The four vertical ones. The roof line doesn't get the tighter limit.
- **When is a patch near a corner?** When any of its cells is in the corner zone, even if its tap
  isn't. That's the stricter reading.
- **What are the limits?** The spec gives no numbers, so they're all settings of the layout.

## Rules that must always hold
1. Every wall cell of a tapped face belongs to the nearest tap on that same face, so no patch wraps
   around a corner.
2. The patches on a tapped face add up exactly to its area.
3. No two taps share a channel.
4. I'm never told to drill into a rib or a neighboring wall, or to drill the same hole twice.
5. Taps that are too close inside the model are flagged, whichever faces they're on.
6. A patch that's too large is highlighted, and near a corner the tighter limit applies.
7. What I export and save is what I laid out, and neither overwrites somebody's other work.
