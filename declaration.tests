const size = Limit { name: "size", min: 10, max: 20 }

test "a declaration that contradicts itself is refused" {
  zip = Feature { name: "zip" }
  expect Declaration.new([]) fails :no_versions
  expect Declaration.new([1], max_rounds: each(0, -1)) fails :no_rounds
  expect Declaration.new([1], [zip, zip]) fails :declared_twice(:feature("zip"))
  expect Declaration.new([1], limits: [size, size]) fails :declared_twice(:limit("size"))
  expect Declaration.new([1], limits: [Limit { ..size, min: 21 }]) fails :empty_range("size")
  expect Declaration.new([1], limits: [
    Limit { ..size, preferred: each(9, 21) },
  ]) fails :preferred_out_of_range("size")
}

test "a prerequisite has to be declared, as the right kind of thing" {
  expect Declaration.new(
    [1],
    [Feature { name: "zip", needs: ["size"] }],
    [size],
  ) fails :undeclared_prerequisite("zip", :feature("size"))
  expect Declaration.new(
    [1],
    [Feature { name: "zip", needs_limits: ["zip"] }],
  ) fails :undeclared_prerequisite("zip", :limit("zip"))
}

const aes = ChoiceValue { name: "aes" }

fn cipher(values: List<ChoiceValue>) -> Choice { Choice { name: "cipher", values } }

test "a choice that contradicts itself is refused" {
  des = ChoiceValue { name: "des" }
  expect Declaration.new([1], choices: [cipher([aes]), cipher([des])]) fails :declared_twice(
    :choice("cipher")
  )
  expect Declaration.new([1], choices: [cipher([])]) fails :no_values("cipher")
  expect Declaration.new([1], choices: [
    cipher([aes, des, ChoiceValue { ..aes }]),
  ]) fails :value_declared_twice("cipher", "aes")
}

test "what a value needs has to be declared, as the right kind of thing" {
  need = each("aead", "size", "cipher")
  choices = [cipher([ChoiceValue { name: "des" }, ChoiceValue { ..aes, needs: [need] }])]
  expect Declaration.new(
    [1],
    limits: [size],
    choices: choices,
  ) fails :undeclared_value_prerequisite("cipher", "aes", :feature(need))

  limited = [cipher([ChoiceValue { ..aes, needs_limits: ["zip"] }])]
  expect Declaration.new(
    [1],
    [Feature { name: "zip" }],
    choices: limited,
  ) fails :undeclared_value_prerequisite("cipher", "aes", :limit("zip"))
}

test "a feature can't need a choice" {
  expect Declaration.new([1], [Feature { name: "tls", needs: ["cipher"] }], choices: [
    cipher([aes]),
  ]) fails :undeclared_prerequisite("tls", :feature("cipher"))
}

test "two choices may have the same value" {
  choices = [cipher([aes]), Choice { name: "wrapping", values: [aes] }]
  expect Declaration.new([1], choices: choices).choices.values() == choices
}

test "a feature can't have a name that could stand for a choice, though anything else can" {
  name = each("$choice", "$choice:cipher", "$choices")
  expect Declaration.new([1], [Feature { name }]) fails :reserved_name(name)

  features = [Feature { name: "choice:cipher" }, Feature { name: "a{name}" }]
  choices = [Choice { name, values: [ChoiceValue { name }] }]
  expect Declaration.new([1], features, [Limit { ..size, name }], choices: choices).choices
    .has(name)
}

fn said(problem: InvalidDeclaration) -> Text { "{problem}" }

test "a refusal says what to mend" {
  problem = InvalidDeclaration.undeclared_prerequisite("zip", :limit("window"))
  expect "{problem}" == "the feature zip needs the limit window, which isn't declared"
  expect said(:no_versions) == "no version is declared"
  expect said(:no_rounds) == "max_rounds must be at least 1"
  expect said(:declared_twice(:limit("size"))) == "the limit size is declared twice"
  expect said(:empty_range("size")) == "the limit size has a min that's above its max"
  expect said(:preferred_out_of_range("size")) == "the limit size prefers a value outside its range"
  expect said(:declared_twice(:choice("cipher"))) == "the choice cipher is declared twice"
  expect said(:reserved_name("$choice:a"))
    == "the feature $choice:a begins with $choice, which is reserved"
  expect said(:no_values("cipher")) == "the choice cipher has no values"
  expect said(:value_declared_twice("cipher", "aes")) == "the choice cipher has the value aes twice"
  expect said(:undeclared_value_prerequisite("cipher", "aes", :feature("aead")))
    == "the value aes of the choice cipher needs the feature aead, which isn't declared"
}

fn sample() -> Declaration {
  features = [
    Feature { name: "tls", is_required: true },
    Feature { name: "zip", needs: ["frames"], needs_limits: ["window"] },
    Feature { name: "frames" },
  ]

  window = Limit { name: "window", min: 8, max: 8, is_required: false }
  Declaration.new([3, 1], features, [size, window])
}

fn terms_of(version: Int, features: List<Text>, limits: List<(Text, Int)>) -> Terms {
  Terms { version, features: Set.of(features), limits: Map.of_pairs(limits) }
}

test "terms may leave out what's optional" {
  expect sample().allows(terms_of(1, ["tls"], [("size", 10)]))
  expect sample().allows(terms_of(3, ["zip", "frames", "tls"], [("size", 20), ("window", 8)]))
}

test "terms can't have what isn't declared" {
  expect not sample().allows(terms_of(2, ["tls"], [("size", 10)]))
  expect not sample().allows(terms_of(1, ["tls", "new"], [("size", 10)]))
  expect not sample().allows(terms_of(1, ["tls"], [("size", 10), ("new", 1)]))
  expect not sample().allows(terms_of(1, ["tls"], [("size", each(9, 21))]))
}

test "terms can't leave out a requirement or a prerequisite" {
  expect not sample().allows(terms_of(1, [], [("size", 10)]))
  expect not sample().allows(terms_of(1, ["tls"], []))
  expect not sample().allows(terms_of(1, ["tls", "zip"], [("size", 10), ("window", 8)]))
  expect not sample().allows(terms_of(1, ["tls", "zip", "frames"], [("size", 10)]))
}
