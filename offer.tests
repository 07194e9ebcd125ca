import ./declaration { Feature }

fn opening_offer(own: Declaration) -> Offer { Offer.of(own, opening_terms(own)) }

fn with_size(min: Int, max: Int, is_required: Bool = true) -> Declaration {
  Declaration.new([1], limits: [Limit { name: "size", min, max, is_required }])
}

test "the opening terms ask for everything" {
  limits = [
    Limit { name: "size", min: 1, max: 9 },
    Limit { name: "beat", min: 1, max: 9, preferred: 3 },
  ]
  expect opening_terms(Declaration.new([2, 7, 4], [Feature { name: "zip" }], limits)) == Terms {
    version: 7,
    features: Set.of(["zip"]),
    limits: Map.of_pairs([("size", 9), ("beat", 3)]),
  }
}

test "a version is countered with the highest that both speak" {
  offer = opening_offer(Declaration.new([1, 3, 5, 7]))
  expect counter_version(Declaration.new([8, 7, 1]), offer) == 7
  expect counter_version(Declaration.new([3, 6, 1, 4]), offer) == 3
  expect counter_version(Declaration.new([2, 8]), offer) fails :no_common_version(VersionConflict {
    declared: [2, 8],
    offered: [1, 3, 5, 7],
  })
}

test "a value is countered with the nearest one in range" {
  offer = opening_offer(Declaration.new([1], limits: [
    Limit { name: "size", min: 10, max: 90, preferred: 50 },
  ]))
  expect counter_limits(with_size(0, 100), offer)["size"] == 50
  expect counter_limits(with_size(0, 10), offer)["size"] == 10
  expect counter_limits(with_size(70, 100), offer)["size"] == 70
  expect counter_limits(with_size(Int.min_value(), Int.max_value()), offer)["size"] == 50
}

test "a limit that's unknown, or optional and in conflict, is dropped" {
  offer = opening_offer(with_size(10, 20))
  expect counter_limits(Declaration.new([1]), offer).is_empty()
  expect counter_limits(with_size(21, 30, is_required: false), offer).is_empty()
}

test "a required limit that can't be agreed is named" {
  expect counter_limits(with_size(1, 9), opening_offer(Declaration.new([1]))) fails :missing_limit(
    MissingLimit { name: "size" }
  )

  expect counter_limits(with_size(1, 9), opening_offer(with_size(10, 20))) fails :no_common_value(
    LimitConflict {
      name: "size",
      declared: Range { min: 1, max: 9 },
      offered: Range { min: 10, max: 20 },
    }
  )
}
