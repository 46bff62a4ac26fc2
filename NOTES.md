# Notes

## Rules that must always hold
1. My route costs exactly what a plain shortest-path search would find, whether it goes to a cell or
   near some targets. I'm told that there's no route, or that I haven't arrived, only if I can't walk
   to my goal or into reach. If I haven't arrived, no position that I can walk to is nearer.
2. If I walk the waypoints, I get from my start to my goal, or as near my targets as I was told, for
   the cost that I was told.
3. My unit never cuts a blocked corner, leaves the map or enters a gap narrower than itself. That goes
   for the part of a kept route that a check tells me to walk, and for the position where it stops.
4. After every edit, the row and column maps agree, for every size of unit. So the next search sees
   a door that I've just opened or shut.
5. A search or a check never allocates, however many targets or waypoints it has.
6. One character's search or check never changes another's answer, and a check changes nothing at all.
7. A route that I've just been given, by either kind of request, is clear for my unit, at the cost
   that I was told.
8. A panic for misuse tells me which mistake I made, in any build.
9. No request takes much longer than a plain search of the whole map, plus a look at each target.

## Other rules
- If several routes tie, the same request on the same map always gives the same one, and so does a
  new version, in case a game replays its requests. The way back costs the same, but may go by other
  cells.
- A route from a cell to itself costs 0, and has one waypoint.
- An edit whose area has no cells changes nothing, but its corner still has to be on the map or its
  edge.
- Misuse panics even if the request's targets or waypoints are bad too, or its start is blocked.
- The first bad target or waypoint in a list is the one that's blamed. A target that has no cells is
  blamed for that, even if it's off the map too. A waypoint that's out of line is blamed even if it's
  beyond a wall or off the map.
- A route that's cut short isn't clear, even if the unit stops where the route would have ended.
