// Messages that are flattened into a caller's own record.
import format
import handshake { Declaration, FlatMessage, Message, Negotiation, Terms }
import json { Json }
import ./before_choices

data Numbered is Json { id: Int, m: format.Flat<FlatMessage> }

fn write(id: Int, message: Message) -> Text {
  json.encode(Numbered { id, m: format.Flat(FlatMessage.of(message)) })
}

pub fn read_back(line: Str) -> (Int, Message) {
  record = json.decode<Numbered>(line)
  (record.id, record.m.value.into_message())
}

test "a flattened opening is written as it was before choices, and reads back" {
  (_, opening) = Negotiation.initiate(Declaration.new([1]))
  line = `{"type":"propose","id":1,"round":1,"max_rounds":16,"offer":{`
    + `"terms":{"version":1,"features":[],"limits":{}},"versions":[1],"ranges":{}}}`

  expect write(1, opening) == line
  expect read_back(line) == (1, opening)
}

test "a flattened acceptance lists its choice as a feature, and reads back without that" {
  acceptance = Message.accept(Terms { version: 1, choices: Map.of_pairs([("cipher", "aes256")]) })
  line = `{"type":"accept","id":1,"version":1,"features":["$choice:cipher"],"limits":{},`
    + `"choices":{"cipher":"aes256"}}`

  expect write(1, acceptance) == line
  expect read_back(line) == (1, acceptance)
}

test "any message is flattened as its line with the record's own fields, and reads back" (
  id: Int,
  message: Message,
) {
  line = write(id, message)
  var members = json.parse(line).tree()
  _ = members.remove("id")
  expect members == json.parse(message.to_json()).tree()
  expect read_back(line) == (id, message)
}

data NumberedBeforeChoices is Json { id: Int, m: format.Flat<before_choices.Message> }

test "whatever the release from before choices could flatten is read, and written the same" (
  id: Int,
  message: before_choices.Message,
) {
  line = json.encode(NumberedBeforeChoices { id, m: format.Flat(message) })

  // That release has to rename such a feature.
  if line.contains("$choice") { return }
  (read_id, same) = read_back(line)
  expect read_id == id and same.to_json() == message.to_json()
  expect write(id, same) == line
}
