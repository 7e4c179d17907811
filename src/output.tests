expect name_inside("hero/jump.txt") == "hero/jump.txt"
expect name_inside("./hero//./jump.txt") == "hero/jump.txt"
expect name_inside("..a/b../...") == "..a/b../..."

test "a path that's absolute or has a .. part has no name inside a folder" {
  expect name_inside(each("/a", "//a", "../a", "a/../b", "./../a", "a/..")) is none
}
