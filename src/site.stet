// The volcano that's being mapped, whether it's real or made up.
import ./coordinates { Placement }
import ./plan { Plan }
import ./terrain { Terrain }

// Only a survey grid has a placement.
pub data Site { terrain: Terrain, plan: Plan, placement: Placement? = none }
