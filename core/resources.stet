// The names of the things that are locked.

// The names that lead from the root to a resource, such as ["shop", "orders", "17"]. The root is
// []. A name can be any text, and is compared byte for byte.
pub type Resource = List<Text>

pub data ClimbingPath { path: Text }

pub ClimbingPath is Shown {
  fn text(self) -> Text { "the path {@path} has a \"..\" in it" }
}

// Splits a path at its slashes. It drops empty names and ".", so that "src/", "./src" and "/src"
// are one resource. It refuses "..", since a link could make that mean any folder.
pub fn parse_path(path: Str) -> Resource fails ClimbingPath {
  var resource = List<Text>()
  for name in path.split('/') {
    if name == ".." { fail ClimbingPath { path } }
    if name != "" and name != "." { resource.push(name) }
  }

  resource
}
