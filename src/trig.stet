// Sines and cosines of many angles at once.
//
// Each takes a lot of code. These loops are over slices so that they aren't unrolled, which helps a
// block's code to fit in the processor's instruction cache.

pub const lane_count = 16

// Replaces each angle with its cosine.
pub simd fn to_cosines(edit angles: [F32]) {
  require angles.size % lane_count == 0

  for first in 0..angles.size by lane_count {
    var lanes = [F32(0); lane_count]
    for k in 0..lane_count { lanes[k] = angles[first + k].cos() }
    for k in 0..lane_count { angles[first + k] = lanes[k] }
  }
}

// Replaces each angle with its sine.
pub simd fn to_sines(edit angles: [F32]) {
  require angles.size % lane_count == 0

  for first in 0..angles.size by lane_count {
    var lanes = [F32(0); lane_count]
    for k in 0..lane_count { lanes[k] = angles[first + k].sin() }
    for k in 0..lane_count { angles[first + k] = lanes[k] }
  }
}
