# Notes

## Open questions about the spec
- Does a seed make only the heights, or the vents, villages and eruption sizes too? Here it makes all
  of them, and the curator's own plan can replace all but the heights.
- When is a village buried? Here a village is one cell, and any lava on that cell buries it. So the
  table and the map always agree, but a flow through a large village's outskirts isn't counted.

## Rules that must always hold
1. No lava is lost or made up: all that erupts is on the map, or is counted as having left its edge.
2. Lava crosses a ridge only after it has piled higher than the ridge behind it, even where the
   ridge's cells touch only at their corners.
3. Every lobe buds from earlier lava, so a flow is one unbroken piece that leads back to its vent.
4. Each trial starts from the original ground.
5. The map and the table show how many trials really buried each spot.
6. The same inputs and seed give the same map and table, on any number of cores.
