// Groups a sorted stream of subscriber labels into route, town and mixed bundles.

import ./src/postal
import ./src/sizing

pub type Limits = sizing.Limits
pub type Slip = postal.Slip
