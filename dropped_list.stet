// What a proposal says was dropped, as it's read inside a caller's own JSON.
import format
import json { Json }
import ./offer { DroppedFeature }

// It's read as empty if its JSON can't be read, since nothing that a peer puts there may change
// whether the sides agree. The `where` lets it have its own reader, and still be used as a List.
pub type DroppedList = List<DroppedFeature> where true

pub DroppedList is Json {
  fn put_to(self, edit out: json.Out, depth: format.Levels) {
    entries: List<DroppedFeature> = self
    Json.put_to(entries, edit out, depth)
  }

  fn get_from<I: format.Reader of json.In>(edit input: I, _: format.Levels) -> DroppedList? {
    input.own(own => read_or_skip(edit own))
  }
}

// Returns none only if what comes next isn't JSON.
fn read_or_skip(edit input: json.In) -> List<DroppedFeature>? {
  // A reader can't go on after an error, so the list is tried on a copy.
  var trial = copy input
  entries = json.get<List<DroppedFeature>>(edit trial) else {
    _ = try input.skip()
    return []
  }

  input = trial
  entries
}
