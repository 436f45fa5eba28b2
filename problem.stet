// The ways that a call can fail. Users know this type as quickmount.Problem.

pub type Problem =
  | missing
  | exists
  | not_a_folder
  | not_a_file
  | not_empty
  | bad_path
  | into_itself
  | no_space
  | too_large
  | bad_size
  | not_formatted
  | damaged(Int)  // Holds the block where the damage was found.
  | device_failed
  | needs_mount
  | stale

Problem is Shown {
  fn text(self) -> Text {
    match self {
      :missing => "there's no such file or folder"
      :exists => "that name is taken"
      :not_a_folder => "that's a file, and not a folder"
      :not_a_file => "that's a folder, and not a file"
      :not_empty => "the folder isn't empty"
      :bad_path => "a name can't be \".\", \"..\" or over 255 bytes, and the root can't be changed"
      :into_itself => "a folder can't be moved into itself"
      :no_space => "the volume is full"
      :too_large => "a file can't be longer than 2^56 bytes"
      :bad_size => "the device or the journal is too small or too large"
      :not_formatted => "the device has no volume on it"
      :damaged(block) => "block {block} is damaged"
      :device_failed => "the device failed"
      :needs_mount => "an earlier change stopped partway, so the volume has to be mounted again"
      :stale => "that handle is from another mount, so the file has to be opened again"
    }
  }
}
