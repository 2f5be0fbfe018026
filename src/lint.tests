import ./report
import ./samples { module }

fn warnings(body: Str) -> List<Text> {
  report.make([module("a", "feature f; {body}")], [], []).warnings.map(warning => warning.message)
}

test "a list that has lost a key gets a warning" {
  expect warnings("list l \{ key 'a:x y'; leaf x \{ type t; } leaf y \{ if-feature f; type t; } }")
    == ["/a:l is present, but its key y isn't"]
  expect warnings("list l \{ if-feature f; key x; leaf x \{ type t; } }").is_empty()
}

test "so does a choice that has lost its default case" {
  choice = "choice c \{ default k; case k; }"
  expect warnings(choice).is_empty()
  expect warnings(choice + "deviation /c/k \{ deviate not-supported; }")
    == ["/a:c is present, but its default k isn't"]
}
