// A read-only volume in which every downloaded prefix is a working file system.

pub module

import ./src/catalog
import ./src/timing

// How fast a file plays or a volume downloads, in bits per second.
pub type Rate = timing.Rate

// A file to put in a volume, and when it's played.
pub type File = catalog.File

pub type PlanError = catalog.PlanError
