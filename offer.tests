fn opening_offer(own: Declaration) -> Offer { Offer.of(own, opening_terms(own)) }

fn with_size(min: Int, max: Int, is_required: Bool = true) -> Declaration {
  Declaration.new([1], limits: [Limit { name: "size", min, max, is_required }])
}

test "the opening terms ask for everything" {
  limits = [
    Limit { name: "size", min: 1, max: 9 },
    Limit { name: "beat", min: 1, max: 9, preferred: 3 },
  ]
  expect opening_terms(Declaration.new([2, 7, 4], [Feature { name: "zip" }], limits)) == Terms {
    version: 7,
    features: Set.of(["zip"]),
    limits: Map.of_pairs([("size", 9), ("beat", 3)]),
  }
}

test "a version is countered with the highest that both speak" {
  offer = opening_offer(Declaration.new([1, 3, 5, 7]))
  expect counter_version(Declaration.new([8, 7, 1]), offer) == 7
  expect counter_version(Declaration.new([3, 6, 1, 4]), offer) == 3
  expect counter_version(Declaration.new([2, 8]), offer) fails :no_common_version(VersionConflict {
    declared: [2, 8],
    offered: [1, 3, 5, 7],
  })
}

test "a value is countered with the nearest one in range" {
  offer = opening_offer(Declaration.new([1], limits: [
    Limit { name: "size", min: 10, max: 90, preferred: 50 },
  ]))
  expect counter_limits(with_size(0, 100), offer)["size"] == 50
  expect counter_limits(with_size(0, 10), offer)["size"] == 10
  expect counter_limits(with_size(70, 100), offer)["size"] == 70
  expect counter_limits(with_size(Int.min_value(), Int.max_value()), offer)["size"] == 50
}

test "a limit that's unknown, or optional and in conflict, is dropped" {
  offer = opening_offer(with_size(10, 20))
  expect counter_limits(Declaration.new([1]), offer).is_empty()
  expect counter_limits(with_size(21, 30, is_required: false), offer).is_empty()
}

test "a required limit that can't be agreed is named" {
  expect counter_limits(with_size(1, 9), opening_offer(Declaration.new([1]))) fails :missing_limit(
    MissingLimit { name: "size" }
  )

  expect counter_limits(with_size(1, 9), opening_offer(with_size(10, 20))) fails :no_common_value(
    LimitConflict {
      name: "size",
      declared: Range { min: 1, max: 9 },
      offered: Range { min: 10, max: 20 },
    }
  )
}

fn feature(name: Str, needs: List<Text> = [], is_required: Bool = false) -> Feature {
  Feature { name, needs, is_required }
}

fn kept(features: [Feature], offered: List<Text>) -> List<Text> {
  offer = Offer { terms: Terms { version: 1, features: Set.of(offered) }, versions: [1] }
  counter_terms(Declaration.new([1], features), offer).terms.features.keys()
}

test "an unknown feature is dropped, and one that wasn't offered isn't added" {
  expect kept([feature("a"), feature("b")], ["b", "new"]) == ["b"]
}

test "a feature's dependents are dropped with it, in whatever order they're declared" {
  chain = [feature("c", ["b"]), feature("b", ["a"]), feature("a"), feature("d")]
  expect kept(chain, ["b", "c", "d"]) == ["d"]
  expect kept(chain.reversed(), ["b", "c", "d"]) == ["d"]
}

test "features that need each other are kept or dropped together" {
  ring = [feature("a", ["b"]), feature("b", ["a", "b"])]
  expect kept(ring, ["a", "b"]) == ["a", "b"]
  expect kept(ring, [each("a", "b")]).is_empty()
}

test "a feature is dropped with a limit that it needs" {
  zip = Feature { name: "zip", needs_limits: ["window"] }
  window = Limit { name: "window", min: 8, max: 15, is_required: false }
  offer = opening_offer(Declaration.new([1], [zip], [Limit { ..window, min: 16, max: 20 }]))
  expect counter_terms(Declaration.new([1], [zip], [window]), offer) == Counter {
    terms: Terms { version: 1 },
    dropped: [DroppedFeature { name: "zip", lacks: :limit("window") }],
  }

  expect counter_terms(
    Declaration.new([1], [Feature { ..zip, is_required: true }], [window]),
    offer,
  ) fails :missing_feature(MissingFeature { name: "zip", lacks: :limit("window") })
}

test "a required feature isn't dropped, and the reason names the root cause" {
  chain = [feature("c", ["b"], is_required: true), feature("b", ["a"]), feature("a")]
  expect kept(chain, ["a", "b"]) fails :missing_feature(MissingFeature {
    name: "c",
    lacks: :feature("c"),
  })

  expect kept(chain, ["b", "c"]) fails :missing_feature(MissingFeature {
    name: "c",
    lacks: :feature("a"),
  })
}

test "of several conflicts, the version is named first, then a limit, then a feature" {
  size = Limit { name: "size", min: 1, max: 9 }
  own = Declaration.new([1], [feature("tls", is_required: true)], [size])
  expect counter_terms(own, opening_offer(Declaration.new([2]))) fails :no_common_version(_)
  expect counter_terms(own, opening_offer(Declaration.new([1]))) fails :missing_limit(_)
  expect counter_terms(own, opening_offer(with_size(1, 9))) fails :missing_feature(_)
}
