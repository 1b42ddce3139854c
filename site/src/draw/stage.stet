// What every shader knows about the moment that it's drawing.
import shading { Vec2, smoothstep, vec2 }
import ./view { View }

// `pixel` is the size of one in the scene, and `time` is in seconds. `shadow` leads from the foot
// of something that's one plot tall to the tip of its shadow.
pub data Stage { view: View, pixel: F32, time: F32, shadow: Vec2 = vec2(0.6, 0.35) }

// How much of a pixel is inside an outline that's this far away. Inside, distances are negative.
pub fn Stage.cover(self, distance: F32) -> F32 { smoothstep(@pixel * 0.8, @pixel * -0.8, distance) }
