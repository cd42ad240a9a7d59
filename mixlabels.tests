import ./src/helpers { abc, mix }

test "flattening lists each ingredient once, largest first" {
  inner = mix("inner", [("c", 50, 50), ("b", 50, 50)])
  top = mix("top", [("inner", 20, 40), ("c", 0, 100), ("a", 0, 0)])
  contents = flatten(abc([top, inner]), "top")
  expect contents.map(each => "{each.ingredient} {each.share}")
    == ["c 4/5 to 9/10", "b 1/10 to 1/5"]
}

test "equal shares are listed by name" {
  contents = flatten(abc([mix("top", [("c", 50, 50), ("a", 50, 50)])]), "top")
  expect contents.map(each => each.ingredient) == ["a", "c"]
}
