import ./draft { Draft, Group }
import ./fixtures { add, document_of, order, small_profile, undecided }
import ./generated { FeatureCount, any_document }

test "a document reads back from JSON, unless its decisions couldn't have been made" {
  profile = small_profile([(:sender, :required, "alarms"), (:sender, :forbidden, "json")])
  document = document_of(profile)
  text = json.encode(document)
  opened = json.decode<Document>(text)
  expect opened == document
    and order(opened.profile.standard.draft) == order(profile.standard.draft)
  for id in ["cbor", "alarms", "telex"] {
    expect json.try_decode<Document>(text.replace(`"feature":"json"`, "\"feature\":\"{id}\""))
      is none
  }
}

test "any document reads back with its groups and features in order" (size: FeatureCount) {
  document = any_document(size)
  opened = json.decode<Document>(json.pretty(json.encode(document)))
  expect opened == document and opened.is_same_as(document)
  expect order(opened.profile.standard.draft) == order(document.profile.standard.draft)
}

// All of its features are in the group "full".
fn laid_out(groups: [Str], features: [Str]) -> Document {
  var draft = Draft()
  for name in groups { draft.put_group(name, Group { name }) }
  for id in features { add(edit draft, "full", id) }
  undecided(draft)
}

test "documents aren't the same if their clause numbers differ" {
  document = laid_out(["full", "empty"], ["a", "b"])
  expect document.is_same_as(laid_out(["full", "empty"], ["a", "b"]))
  expect not document.is_same_as(laid_out(["full", "empty"], ["b", "a"]))
  expect not document.is_same_as(laid_out(["empty", "full"], ["a", "b"]))
}
