// A read-only volume in which every downloaded prefix is a working file system.

pub module

// No download may crash a player, so each index and sum in the package has to be proved safe.
must only panic explicitly

import ./src/timing

// How fast a file plays or a volume downloads, in bits per second.
pub type Rate = timing.Rate
