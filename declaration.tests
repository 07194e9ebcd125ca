const size = Limit { name: "size", min: 10, max: 20 }

test "a declaration that contradicts itself is refused" {
  zip = Feature { name: "zip" }
  expect Declaration.new([]) fails :no_versions
  expect Declaration.new([1], max_rounds: each(0, -1)) fails :no_rounds
  expect Declaration.new([1], [zip, zip]) fails :declared_twice(:feature("zip"))
  expect Declaration.new([1], limits: [size, size]) fails :declared_twice(:limit("size"))
  expect Declaration.new([1], limits: [Limit { ..size, min: 21 }]) fails :empty_range("size")
  expect Declaration.new([1], limits: [
    Limit { ..size, preferred: each(9, 21) },
  ]) fails :preferred_out_of_range("size")
}

test "a prerequisite has to be declared, as the right kind of thing" {
  expect Declaration.new(
    [1],
    [Feature { name: "zip", needs: ["size"] }],
    [size],
  ) fails :undeclared_prerequisite("zip", :feature("size"))
  expect Declaration.new(
    [1],
    [Feature { name: "zip", needs_limits: ["zip"] }],
  ) fails :undeclared_prerequisite("zip", :limit("zip"))
}

fn said(problem: InvalidDeclaration) -> Text { "{problem}" }

test "a refusal says what to mend" {
  problem = InvalidDeclaration.undeclared_prerequisite("zip", :limit("window"))
  expect "{problem}" == "the feature zip needs the limit window, which isn't declared"
  expect said(:no_versions) == "no version is declared"
  expect said(:no_rounds) == "max_rounds must be at least 1"
  expect said(:declared_twice(:limit("size"))) == "the limit size is declared twice"
  expect said(:empty_range("size")) == "the limit size has a min that's above its max"
  expect said(:preferred_out_of_range("size")) == "the limit size prefers a value outside its range"
}

fn sample() -> Declaration {
  features = [
    Feature { name: "tls", is_required: true },
    Feature { name: "zip", needs: ["frames"], needs_limits: ["window"] },
    Feature { name: "frames" },
  ]

  window = Limit { name: "window", min: 8, max: 8, is_required: false }
  Declaration.new([3, 1], features, [size, window])
}

fn terms_of(version: Int, features: List<Text>, limits: List<(Text, Int)>) -> Terms {
  Terms { version, features: Set.of(features), limits: Map.of_pairs(limits) }
}

test "terms may leave out what's optional" {
  expect sample().allows(terms_of(1, ["tls"], [("size", 10)]))
  expect sample().allows(terms_of(3, ["zip", "frames", "tls"], [("size", 20), ("window", 8)]))
}

test "terms can't have what isn't declared" {
  expect not sample().allows(terms_of(2, ["tls"], [("size", 10)]))
  expect not sample().allows(terms_of(1, ["tls", "new"], [("size", 10)]))
  expect not sample().allows(terms_of(1, ["tls"], [("size", 10), ("new", 1)]))
  expect not sample().allows(terms_of(1, ["tls"], [("size", each(9, 21))]))
}

test "terms can't leave out a requirement or a prerequisite" {
  expect not sample().allows(terms_of(1, [], [("size", 10)]))
  expect not sample().allows(terms_of(1, ["tls"], []))
  expect not sample().allows(terms_of(1, ["tls", "zip"], [("size", 10), ("window", 8)]))
  expect not sample().allows(terms_of(1, ["tls", "zip", "frames"], [("size", 10)]))
}
