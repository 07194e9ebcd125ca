fn said(reason: Reason) -> Text { "{reason}" }

test "a conflict is named, with what each side wanted" {
  expect said(:no_common_version(VersionConflict { declared: [1, 2], offered: [3] }))
    == "it speaks the versions [1, 2], but was offered [3]"

  sizes = LimitConflict {
    name: "size",
    declared: Range { min: 1, max: 9 },
    offered: Range { min: 10, max: 20 },
  }

  expect said(:no_common_value(sizes)) == "it needs size to be 1 to 9, but was offered 10 to 20"
  expect said(:missing_limit(MissingLimit { name: "size" }))
    == "it requires the limit size, which wasn't offered"
  expect said(:missing_feature(MissingFeature { name: "zip", lacks: :feature("zip") }))
    == "it requires the feature zip, which wasn't offered"
  expect said(:missing_feature(MissingFeature { name: "zip", lacks: :limit("window") }))
    == "it requires the feature zip, which can't work without the limit window"
}

test "a choice that can't be had is named, with why" {
  expect said(:missing_choice(MissingChoice { name: "cipher" }))
    == "it requires the choice cipher, which wasn't offered"

  ciphers = ChoiceConflict { name: "cipher", declared: ["aes", "chacha"], offered: ["des"] }
  expect said(:no_common_choice(ciphers))
    == `it needs cipher to be one of ["aes", "chacha"], but was offered ["des"]`

  zstd = UnusableChoice { name: "compression", value: "zstd", lacks: :feature("streams") }
  expect said(:unusable_choice(zstd))
    == "it requires the choice compression, whose value zstd can't work without the feature streams"
}

test "a control character in a choice or a value is replaced" {
  name = "a{each("\n", "\u{1b}", "\u{202e}")}"
  expect said(:no_common_choice(ChoiceConflict { name, declared: [name], offered: [name] }))
    == `it needs a? to be one of ["a?"], but was offered ["a?"]`.replace("?", "\u{fffd}")
  expect said(:unusable_choice(UnusableChoice { name, value: name, lacks: :limit(name) }))
    == "it requires the choice a?, whose value a? can't work without the limit a?".replace(
      "?",
      "\u{fffd}",
    )
}

test "haggling that fails names what was still in dispute" {
  disputed: List<Topic> = [:version, :feature("zip")]
  expect said(:circular(Dispute { disputed }))
    == "the haggling went in a circle over the version, the feature zip"
  expect said(:out_of_rounds(OutOfRounds { max_rounds: 2, disputed }))
    == "max_rounds is 2, which didn't settle the version, the feature zip"
  expect said(:out_of_rounds(OutOfRounds { max_rounds: 2, disputed: [] }))
    == "the peer went past max_rounds, which is 2"
  expect said(:wrong_terms_accepted(Dispute { disputed: [:version] }))
    == "the peer accepted terms that differ from the proposal in the version"
}

test "a broken protocol is named" {
  expect said(:out_of_turn) == "a message came out of turn"
  expect said(:malformed(Malformed { problem: "not JSON" }))
    == "a message couldn't be read: not JSON"
}
