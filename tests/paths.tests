// Turning text that can't be trusted into a resource.

import locktable { ClimbingPath, EmptyPath, TooDeepPath, parse_path }
import ./shorthand { new_table, start }

test "the spellings of a path name one resource" {
  expect parse_path(each("src/lib", "/src/lib", "./src//lib/", "src/./lib")) == ["src", "lib"]
}

test "the empty text is refused" { expect parse_path("") fails EmptyPath {} }

test "every other path with no names is the root" {
  expect parse_path(each("/", ".", "//", "./")).is_empty()
}

test "a path can't climb, but a name can have dots" {
  expect parse_path("src/../lib") fails ClimbingPath { path: "src/../lib" }
  expect parse_path(".../.git/a..b") == ["...", ".git", "a..b"]
}

test "a space is a name" { expect parse_path(" ") == [" "] }

test "a path can have 256 names, not counting the empty ones and dots" {
  expect parse_path(each("a/", "./a//").repeat(256)) == List.filled(256, Text("a"))
}

test "a path with more names is refused as too deep, unless it also climbs" {
  path = "a/".repeat(each(257, 10_000))
  expect parse_path(path) fails TooDeepPath {}
  expect parse_path(path + "..") fails ClimbingPath { .. }
}

fn failure_of(path: Str) -> Text? {
  _ = parse_path(path) catch why { return "{why}" }
  none
}

test "a path's failure is shown as its reason" {
  expect failure_of("") == "the path is empty"
  expect failure_of("src/../lib") == `the path src/../lib has a ".." in it`
  expect failure_of("a/".repeat(257)) == "the path has more than 256 names"
}

test "a resource that is built as a list can be deeper" {
  var locks = new_table()
  resource = List.filled(300, Text("a"))
  expect locks.request(1, resource, :exclusive, start) == [:granted(1)]
  expect locks.held(1, resource) == :exclusive
}
