import ./fixtures { small_profile }

test "a document reads back from JSON, unless its decisions couldn't have been made" {
  profile = small_profile([(:sender, :required, "alarms"), (:sender, :forbidden, "json")])
  document = Document { title: "Barns", draft_title: "Farm Link", profile }
  text = json.encode(document)
  expect json.try_decode<Document>(text) == document
  for id in ["cbor", "alarms", "telex"] {
    expect json.try_decode<Document>(text.replace(`"feature":"json"`, "\"feature\":\"{id}\""))
      is none
  }
}
