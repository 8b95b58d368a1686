fn fixed(library: Str, version: Str, features: [Feature]) -> Change {
  :fixed(Release {
    library,
    version: names.parse_version(version) else panic("it's a version"),
    features: Set.of(features),
  })
}

test "there can be 10,000 records, and one that's replaced takes no more room" {
  listed = catalog.parse(Map.of_pairs([("goto", "1.0.0"), ("octal", "1.0.0")]))
  var kept = Releases.new()
  for n in 1..=9_999 {
    expect kept.apply(fixed("l{n}", "1.0.0", ["goto"]), listed) == n
  }

  expect kept.apply(fixed("json", "1.0.0", ["goto", "octal"]), listed) fails :too_many_records
  expect kept.apply(fixed("json", "1.0.0", ["goto"]), listed) == 10_000
  expect kept.apply(fixed("json", "1.1.0", ["goto"]), listed) == 10_000
  expect kept.apply(fixed("json", "1.1.0", ["octal", "eval"]), listed) fails :not_listed
}
