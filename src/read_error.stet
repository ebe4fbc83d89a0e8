// Why a volume couldn't be mounted or read.

// The two offsets are where the bad block starts in the volume.
pub type ReadError =
  | not_ready  // The answer hasn't arrived yet. Ask again when more has.
  | missing    // There's no such path, and more of the download won't change that.
  | not_folder
  | is_folder
  | past_end
  | not_a_volume
  | unknown_version(u32)
  | replaced         // The download is now of another title or edition. Mount it afresh.
  | damaged(Size)    // A block fails its checksum. Downloading it again may mend it.
  | malformed(Size)  // A block passes its checksum, but was written wrongly.

ReadError is Shown {
  fn text(self) -> Text {
    match self {
      :not_ready => "that hasn't arrived yet"
      :missing => "there's no such file or folder"
      :not_folder => "that's a file, and not a folder"
      :is_folder => "that's a folder, and not a file"
      :past_end => "that's past the end of the file"
      :not_a_volume => "this isn't a volume"
      :unknown_version(version) => "the volume is in version {version} of the format, not version 2"
      :replaced => "the title has been replaced"
      :damaged(offset) => "the block at byte {offset} is damaged"
      :malformed(offset) => "the block at byte {offset} breaks a rule of the format"
    }
  }
}
