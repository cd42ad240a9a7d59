// What `flatten` lists, and in what order.

import mixlabels { Content, Mixture, Ratio, flatten }

import /src/helpers { Sketch, abc, mix }

test "flattening lists each ingredient once, largest first" {
  inner = mix("inner", [("c", 50, 50), ("b", 50, 50)])
  top = mix("top", [("inner", 20, 40), ("c", 0, 100), ("a", 0, 0)])
  contents = flatten(abc([top, inner]), "top")
  expect contents.map(each => "{each.ingredient} {each.share}")
    == ["c 4/5 to 9/10", "b 1/10 to 1/5"]
}

test "equal shares are listed by name" {
  contents = flatten(abc([mix("top", [("c", 50, 50), ("a", 50, 50)])]), "top")
  expect contents.map(each => each.ingredient) == ["a", "c"]
}

test "flattening gives the grid's shares, by their greatest and then by name" (sketch: Sketch) {
  versions = helpers.exact_versions(sketch.mixtures())
  all = helpers.basics.map(ingredient => {
    share = helpers.span(versions.map(exact => helpers.plain_share(exact, "top", ingredient)))
    Content { ingredient, share }
  })

  var expected = all.filter(each => each.share.high.sign() > 0)
  expected.sort_with((a, b) => b.share.high.sub(a.share.high).sign() < 0)
  expect flatten(abc(sketch.mixtures()), "top") == expected
}

test "a share that's 2,600 levels deep reads back as it's shown" {
  var mixtures: List<Mixture> = [mix("0", [("a", 100, 100)])]
  for depth in 1..=2600 {
    mixtures.push(mix("{depth}", [("{depth - 1}", 99, 99), ("b", 1, 1)]))
  }

  shares = flatten(abc(mixtures), "2600").map(each => each.share.low)
  expect shares.map(share => Ratio.parse("{share}") == share) == [true, true]
}
