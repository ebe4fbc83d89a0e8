// Why a volume couldn't be planned.

pub type PlanError = bad_path(Text) | path_taken(Text) | bad_time(Text) | too_large

PlanError is Shown {
  fn text(self) -> Text {
    match self {
      :bad_path(path) => "the path \"{path}\" has a NUL, or a name that's empty, . or .."
      :path_taken(path) => "the path \"{path}\" clashes with another file or folder"
      :bad_time(path) => "\"{path}\" is needed before playing starts, or plays for 36,000 years"
      :too_large => "a volume can't have more than 4,294,967,295 blocks or files"
    }
  }
}
