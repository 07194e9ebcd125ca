import ./line { read_message }
import ./message { Message }
import ./reason { Dispute }
import ./terms { Terms }

test "a feature with a reserved name isn't mistaken for a choice" {
  name = each("$choice:cipher", "$choice", "$choice$choice:cipher", "$choicezip")
  terms = Terms { version: 1, features: Set.of([name]), choices: Map.of_pairs([("cipher", "aes")]) }
  disputed: List<Topic> = [:feature(name), :choice(name), :limit(name)]
  message: Message = each(:accept(terms), :reject(:wrong_terms_accepted(Dispute { disputed })))
  expect read_message(message.to_json()) == message
}

test "a choice's feature is just an unknown one, if the terms give it no value" {
  expect read_message(`{"type":"accept","version":1,"features":["$choice:cipher"]}`)
    == :accept(Terms { version: 1, features: Set.of(["$choice:cipher"]) })
}
