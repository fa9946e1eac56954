// The names of the things that are locked.

// The names that lead from the root to a resource, such as ["shop", "orders", "17"]. The root is
// []. A name can be any text, and is compared byte for byte.
pub type Resource = List<Text>

// A lock's memory grows with the square of its depth, so a short text could use it all up.
const max_path_names = 256

pub data EmptyPath {}

pub EmptyPath is Shown {
  fn text(self) -> Text { "the path is empty" }
}

pub data ClimbingPath { path: Text }

pub ClimbingPath is Shown {
  fn text(self) -> Text { "the path {@path} has a \"..\" in it" }
}

// It doesn't keep the path, which may be huge.
pub data TooDeepPath {}

pub TooDeepPath is Shown {
  fn text(self) -> Text { "the path has more than {max_path_names} names" }
}

// Splits a path at its slashes. It drops empty names and ".", so that "src/", "./src" and "/src"
// are one resource. It refuses "..", since a link could make that mean any folder, and the empty
// text, since an unset variable would otherwise lock the root.
pub fn parse_path(path: Str) -> Resource fails EmptyPath | ClimbingPath | TooDeepPath {
  if path.is_empty() { fail EmptyPath {} }
  if path.split('/').has("..") { fail ClimbingPath { path } }

  // The names are counted first, so that a huge path is refused before any of it is copied.
  if depth_of(path) > max_path_names { fail TooDeepPath {} }
  var resource = List<Text>()
  for part in path.split('/') {
    if is_name(part) { resource.push(part) }
  }

  resource
}

fn depth_of(path: Str) -> Int {
  claim result == path.bytes.parts('/').filter(part => part != "" and part != ".").size

  var depth = 0
  for part in path.split('/') {
    if is_name(part) { depth += 1 }
  }

  depth
}

fn is_name(part: Str) -> Bool { part != "" and part != "." }
