// Mechanisms and outputs that are too long to write out in a test.

const files = embed "cases/"

// The text of a file in src/cases.
pub fn case(name: Str) -> Text {
  (_, bytes) = files.first_where(((file, _)) => file == name) else panic("no such case")
  bytes.utf8_lossy()
}
