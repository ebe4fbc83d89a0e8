// A read-only volume in which every downloaded prefix is a working file system.

pub module

import ./src/blocks
import ./src/catalog
import ./src/layout
import ./src/timing

// How fast a file plays or a volume downloads, in bits per second.
pub type Rate = timing.Rate

// From 64 to 65,536 bytes.
pub type BlockSize = blocks.BlockSize

// A file to put in a volume, and when it's played.
pub type File = catalog.File

// What goes in each block of a volume, and when each is due.
pub type Layout = layout.Layout

pub type PlanError = catalog.PlanError

// Lays out a folder tree by earliest deadline, without reading any file. The folders on each path
// are implied, so only one that has no file needs to be in `empty_folders`.
pub fn plan(files: [File], empty_folders: [Str] = [], block_size: BlockSize = 4_096) -> Layout
    fails PlanError {
  layout.plan(files, empty_folders, block_size)
}
