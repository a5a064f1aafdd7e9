# Notes

## Open questions about the spec
- **Does roping off an empty entrance "seal anyone in"?** Taken as yes, since the next visitor would
  be. Any other empty part of the pen may be roped off.
- **Do those who spill onto the midway come back?** Taken as no. They never board, so they're in no
  grievance.
- **Do those still in line at closing time ride?** Taken as no. A grievance needs both of a pair to
  board, so someone who was overtaken and then shut out adds none.
- **What is "the worst case of cutting"?** Taken as the rider who boarded after the most people who
  had arrived later. Of several who tie, it's the first to board.

## Rules that must always hold
1. Nobody is ever sealed in. A rope change that would do it is refused and changes nothing, and every
   other one is allowed.
2. Visitors take the shortest open way to the ride, a square at a time, and never go through a rope.
3. Each pair who board in the opposite order from their arrival is exactly one grievance.
4. Nobody vanishes or is counted twice: everyone who came has ridden, has spilled or is in the pen.
5. Two visitors never share a square, and a train never takes more riders than it has seats.
6. Walking never upsets anyone. Standing still and being overtaken always do.
