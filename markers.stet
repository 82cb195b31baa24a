// Designs square markers that stay far apart however they're turned or mirrored, and identifies
// them when they're partly covered.

pub module

import ./grid as geometry

pub type Side = geometry.Side
pub type Grid = geometry.Grid
pub type Rotation = geometry.Rotation
