test "a choice is disputed if its value differs, or only one side has it" {
  ours = Terms { version: 1, choices: Map.of_pairs([("a", "x"), ("b", "x"), ("c", "x")]) }
  theirs = Terms { version: 2, choices: Map.of_pairs([("d", "x"), ("b", "y"), ("a", "x")]) }
  expect ours.differences(theirs) == [:version, :choice("b"), :choice("c"), :choice("d")]
}
