// A read-only volume in which every downloaded prefix is a working file system.

pub module

import ./src/blocks
import ./src/catalog
import ./src/layout
import ./src/plan_error
import ./src/ranges
import ./src/read_error
import ./src/timing
import ./src/volume

// How fast a file plays or a volume downloads, in bits per second.
pub type Rate = timing.Rate

// From 64 to 65,536 bytes.
pub type BlockSize = blocks.BlockSize

// A file to put in a volume, and when it's played.
pub type File = catalog.File

// What goes in each block of a volume, and when each is due.
pub type Layout = layout.Layout

pub type PlanError = plan_error.PlanError
pub type WrongSize = layout.WrongSize

// Lays out a folder tree by earliest deadline, without reading any file. The folders on each path
// are implied, so only one that has no file needs to be in `empty_folders`.
pub fn plan(files: [File], empty_folders: [Str] = [], block_size: BlockSize = 4_096) -> Layout
    fails PlanError {
  layout.plan(files, empty_folders, block_size)
}

// The part of a volume that has arrived, as a file system.
pub type Volume = volume.Volume

pub type Entry = volume.Entry
pub type Kind = volume.Kind
pub type FileStatus = volume.FileStatus
pub type ByteRange = ranges.ByteRange
pub type ReadError = read_error.ReadError

// Mounts the leading bytes of a volume. It fails with `not_ready` until the 20-byte header is in,
// and ignores a block that has only partly arrived.
pub fn mount(prefix: [u8]) -> Volume fails ReadError {
  claim never panics
  claim terminates

  volume.mount(prefix)
}

// The same, for a prefix of `size` bytes that's kept elsewhere, as in a file.
//
// `fetch(at, edit into)` has to fill `into` from offset `at` of the volume, or else fail. It's only
// asked for the header and the index blocks.
pub fn mount_with<E>(size: Size, fetch: fn(Size, edit [u8]) fails E) -> Volume fails E | ReadError {
  volume.mount_with(size, fetch)
}

// Mounts a download that has gaps. `download` has each byte at its offset in the volume, and
// anything at all outside the `held` ranges, which may come in any order and overlap. It fails with
// `not_ready` unless they cover the header.
pub fn mount_ranges(download: [u8], held: [ByteRange]) -> Volume fails ReadError {
  claim never panics
  claim terminates

  volume.mount_ranges(download, held)
}

// The same, for ranges that are kept elsewhere. `fetch` is never asked for a byte in a gap.
pub fn mount_ranges_with<E>(held: [ByteRange], fetch: fn(Size, edit [u8]) fails E) -> Volume
    fails E | ReadError {
  volume.mount_ranges_with(held, fetch)
}
