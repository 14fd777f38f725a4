// A driver for a serial flash chip.

pub module

import ./geometry

pub type Geometry = geometry.Geometry
