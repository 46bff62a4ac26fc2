# Notes

## Open questions about the spec
None.

## Rules that must always hold
1. My route costs exactly what a plain shortest-path search would find, and I'm told that there's no
   route only when there's none.
2. If I walk the waypoints, I get from my start to my goal, for the cost that I was told.
3. My unit never cuts a blocked corner, leaves the map or enters a gap narrower than itself. That goes
   for the part of a kept route that a check tells me to walk, too.
4. After every edit, the row and column maps agree, for every size of unit. So the next search sees
   a door that I've just opened or shut.
5. A search never allocates, however many targets it has.
6. One character's search never changes another's answer, whichever kind of request each makes.
7. If I ask to go near some targets, I'm told that I haven't arrived only if I can't walk to any
   position in reach, and then no position that I can walk to is nearer.
8. The waypoints that take me near them can be walked for the cost that I'm told, and no cheaper
   route would have done as well.
9. A route that I've just been given, by either kind of request, is clear for my unit, at the cost
   that I was told.
10. My unit fits at the position where a check tells me that it stops.
11. A check never allocates, and changes nothing.
12. A panic for misuse tells me which mistake I made, in any build.
13. No request takes much longer than a plain search of the whole map, plus a look at each target.

## Other rules
- A straight step costs 70, and a diagonal one 99. All open ground costs the same.
- A unit is a square of `size` by `size` cells, whose position is its top left cell.
- Touching a corner counts as cutting it. A diagonal step needs room for both of the straight steps
  that it replaces.
- If several routes tie, the same request on the same map always gives the same one, and so does a
  new version, in case a game replays its requests. The way back costs the same, but may go by other
  cells.
- A search runs to its end, however long that takes. It never gives up.
- A finder that's too large for the machine ends the program. It reserves enough for the worst
  search, so that none has to allocate.
- If the unit fits at neither end, the failure is `:start_blocked`. So a unit that a door has shut on
  gets no route until it's moved clear.
- A route from a cell to itself costs 0, and has one waypoint.
- An edit doesn't touch routes that were found before it. Their owners can check how far they still
  go.
- An edit whose area has no cells changes nothing, but its corner still has to be on the map or its
  edge.
- Units don't block each other.
- The distance to a target ignores walls, so a unit can arrive with a wall between it and its target.
- A request with targets is checked for misuse, then for bad targets, and then for a blocked start.
  The first bad target in the list is the one that's blamed. If it has no cells, that's the reason
  given, even if it's off the map too.
- A kept route is checked for misuse, then for bad waypoints, and then for a blocked start. The first
  waypoint that's out of line is the one that's blamed, even if it's beyond a wall or off the map.
- A check on a kept route stops before a diagonal step that would touch a blocked corner, even if the
  unit fits at both of its ends. The route then isn't clear.
- A route that's cut short isn't clear, even if the unit stops where the route would have ended.
