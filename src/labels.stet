// The short text that a caller puts on an audience, to tell which one it is.

// It counts bytes of UTF-8, and not characters.
pub const max_size = 200

pub type Label = Text where it.size <= max_size

// Why a label was refused. `size` is its length in bytes.
pub data LabelTooLong { size: Size }

pub LabelTooLong is Shown {
  fn text(self) -> LogLine { "a label of {@size} bytes is over the limit of {max_size}" }
}
