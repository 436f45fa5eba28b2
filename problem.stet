// The ways that a call can fail. Users know this type as quickmount.Problem.

pub type Problem =
  | not_formatted
  | damaged(Int)  // Holds the block where the damage was found.
  | device_failed

Problem is Shown {
  fn text(self) -> Text {
    match self {
      :not_formatted => "the device has no volume on it"
      :damaged(block) => "block {block} is damaged"
      :device_failed => "the device failed"
    }
  }
}
