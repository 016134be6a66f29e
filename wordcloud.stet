// Lays out weighted words or icons inside a silhouette, using bit masks of their real shapes, so
// that small ones nest into the gaps of large ones.

pub module

import ./layout/mask

pub type Mask = mask.Mask
pub type Bounds = mask.Bounds
