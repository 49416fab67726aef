// What a call costs, in cents, once a step of the staircase has passed.
import ../../share/weather { Weather }
import ../../src/outlook { Stair }

pub fn cost_after(stair: Stair, weather: Weather) -> Int {
  if weather is :dry { stair.step.if_dry } else { stair.step.if_wet }
}

pub fn worst(stair: Stair) -> Int { max(stair.step.if_dry, stair.step.if_wet) }
