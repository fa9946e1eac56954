test "the spellings of a path name one resource" {
  expect parse_path(each("src/lib", "/src/lib", "./src//lib/", "src/./lib")) == ["src", "lib"]
}

test "a path with no names is the root" { expect parse_path(each("/", ".")).is_empty() }

test "a path can't climb, but a name can have dots" {
  expect parse_path("src/../lib") fails ClimbingPath { path: "src/../lib" }
  expect parse_path(".../.git/a..b") == ["...", ".git", "a..b"]
}
