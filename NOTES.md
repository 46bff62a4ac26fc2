# Notes

## Open questions about the spec
- **What does a step cost?** The spec only says "whole-number". A straight step costs 70 and a
  diagonal one 99, whose ratio is within 0.01% of √2. All open ground costs the same.
- **What shape is a wider unit?** A square of `size` by `size` cells, whose position is its top left
  cell.
- **What counts as cutting a corner?** Touching it. A diagonal step needs room for both of the
  straight steps that it replaces.
- **May a new version choose another of several routes that tie?** The spec only fixes the cost. For
  now it may not, in case a game replays its requests.
- **Should a search be able to give up?** The spec wants the cheapest route every time, so a search
  runs to its end. On a very large map, one long detour can hold up a game for seconds.
- **Should a finder that's too large for the machine be a failure that a caller can catch?** For now
  it ends the program. A finder reserves enough for the worst search, so that none has to allocate.

## Rules that must always hold
1. My route costs exactly what a plain shortest-path search would find, and I'm told that there's no
   route only when there's none.
2. If I walk the waypoints, I get from my start to my goal, for the cost that I was told.
3. My unit never cuts a blocked corner, leaves the map or enters a gap narrower than itself.
4. After every edit, the row and column maps agree, for every size of unit. So the next search sees
   a door that I've just opened or shut.
5. A search never allocates.
6. One character's search never changes another's answer.

## Other rules
- If several routes tie, the same map, start, goal and size always give the same one. The way back
  costs the same, but may go by other cells.
- If the unit fits at neither end, the failure is `:start_blocked`. So a unit that a door has shut on
  gets no route until it's moved clear.
- A route from a cell to itself costs 0, and has one waypoint.
- An edit doesn't touch routes that were found before it. Their owners have to ask again.
- An edit whose area has no cells changes nothing, but its corner still has to be on the map or its
  edge.
- Units don't block each other.
