// Where things are in the picture of the lane.
import ../rules/neighbors { Neighbor }

pub const width = 960
pub const height = 720
pub const house_width = 148

// The houses stand on the sidewalk, which runs from `ground` down to `curb`.
pub const ground = 520
pub const curb = 552

pub const boat_x = 470

pub fn house_left(neighbor: Neighbor) -> Int { 36 + Int(neighbor) * house_width }

pub fn house_middle(neighbor: Neighbor) -> Int { house_left(neighbor) + house_width / 2 }
