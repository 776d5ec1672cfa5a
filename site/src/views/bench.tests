import test_tabs { css, open_tab }
import ../helpers { open_document }
import ../rules/generated { FeatureCount, any_document }
import ../rules/model { on_one_line }

with test_tabs

test "the plugs show each gap's pair, feature by feature" {
  tab = open_tab("/")
  expect tab.texts(css(".gaps button")) == ["Encoding", "Transport", "Security", "Identity"]
  expect tab.texts(css(".group .badge"))
    == ["Has a gap", "Has a gap", "Has a gap", "Has a gap", "Always fits", "Not essential"]

  // Every receiver has TLS, so a sender can only miss it by using DTLS, and so CoAP and CBOR.
  tab.click("Has a gap: show Security")
  expect tab.texts(css(".finding"))
    == ["In Security, the sender has only DTLS 1.3 and the receiver has only TLS 1.3."]
  expect tab.texts(css(".pin text")) == [
    "JSON", "CBOR", "CoAP", "DTLS 1.3", "Certificates", "Unix time", "Batches", "Offline backlog",
  ]
  expect tab.texts(css(".socket text")) == [
    "JSON", "MQTT", "TLS 1.3", "Certificates", "Unix time", "Batches", "Offline backlog",
    "Live alarms",
  ]
  expect tab.texts(css(".apart .band.broken")) == ["Transport", "Security"]
  expect tab.texts(css(".spare text")) == ["Live alarms", "CBOR"]

  tab.click(css(".gaps button", text: "Encoding"))
  expect tab.texts(css(".band.broken")) == ["Encoding"]
  expect tab.attribute(css(".pin.misfit .head"), "d")
    != tab.attribute(css(".socket.misfit .head"), "d")
}

test "closing the gap that's shown moves on to another, and closing the last joins the plugs" {
  tab = open_tab("/")
  tab.click("Has a gap: show Transport")
  tab.click("MQTT: required for senders")
  expect tab.texts(css(".gaps button")) == ["Encoding", "Identity"]
  expect tab.texts(css(".gaps [aria-pressed=true]")) == ["Encoding"]
  tab.click("Signed readings: required for senders")
  tab.click("Signed readings: required for receivers")
  expect tab.texts(css(".bench h2")) == ["Any two conforming products can talk"]
  expect tab.count(css(".apart")) == 0
  expect tab.texts(css(".pin.mated text")) == [
    "CBOR", "MQTT", "TLS 1.3", "Certificates", "Unix time", "Batches", "Offline backlog",
    "Signed readings",
  ]
}

test "forbidding a whole group shows no pair, and calls no group safe" {
  tab = open_tab("/")
  tab.click("JSON: forbidden for receivers")
  tab.click("CBOR: forbidden for receivers")
  expect tab.texts(css(".bench h2")) == ["No receiver can conform"]
  expect tab.has_text(css(".finding"), "from Encoding, but all of it is forbidden for receivers")
  expect tab.count(css(".plugs")) == 0
  expect tab.texts(css(".group .badge")) == ["Not essential"]
}

test "the sentence under the plugs is about the pair that's drawn" {
  tab = open_tab("/")
  tab.click("Has a gap: show Identity")
  expect tab.texts(css(".pin.misfit text")) == ["Bearer tokens"]
  expect tab.texts(css(".socket.misfit text")) == ["Certificates"]
  expect tab.texts(css(".finding"))
    == ["In Identity, the sender has only Bearer tokens and the receiver has only Certificates."]
}

test "a long name stays inside its plug" {
  tab = open_tab("/")
  tab.click("Draft standard")
  tab.click("Edit CBOR")
  tab.type("Name", "CONCISE BINARY OBJECT REPRESENTATION 2.0")
  tab.click("Save")
  tab.click("Profile")
  band = tab.bounding_box(css(".band.broken"))
  name = tab.bounding_box(css(".pin.misfit text"))
  body = tab.bounding_box(css(".role-sender .body"))
  expect band.x + band.width < name.x and name.x + name.width < body.x + body.width
}

test "a misfit pin is level with its socket and its group, and the drawing is described" {
  tab = open_tab("/")
  tab.click("Has a gap: show Identity")
  band = tab.bounding_box(css(".plugs > .stripe"))
  for part in [".pin.misfit .head", ".socket.misfit .head", ".band.broken"] {
    expect band.y < tab.bounding_box(css(part)).y < band.y + band.height
  }

  (sender, receiver) = tab.name_of(css(".plugs")).cut_text(", facing ")
  expect sender
    == "A sender with JSON, HTTPS, TLS 1.3, Bearer tokens, Unix time, Batches and Offline backlog"
  expect (receiver else "").starts_with(
    "a receiver with JSON, HTTPS, MQTT, TLS 1.3, Certificates, Unix"
  )
}

test "any pair that's drawn conforms, and is apart just if it can't talk" (size: FeatureCount) {
  document = any_document(size)
  profile = document.profile
  draft = profile.standard.draft
  tab = open_document(document)
  if tab.count(css(".plugs")) == 0 { return }

  // The checks below use only what's drawn, and the statuses.
  products = [".pin text", ".socket text"].map(part => {
    drawn = tab.texts(css(part))
    draft.features.keys().filter(id => drawn.has(draft.features[id].name.replace("\n", " ")))
  })

  for (role, product) in [(Role.sender, products[0]), (Role.receiver, products[1])] {
    for id, feature in draft.features {
      expect profile.status(role, id) != if product.has(id) { :forbidden } else { :required }
      expect not product.has(id) or feature.needs.all(need => product.has(need))
    }

    expect draft.essential_groups().all(group => product.any(id => draft.is_in(id, group)))
  }

  shared = products[0].filter(id => products[1].has(id))
  broken = draft.essential_groups().filter(group => not shared.any(id => draft.is_in(id, group)))
  names = on_one_line(broken.map(group => draft.groups[group].name))
  picked = tab.texts(css(".gaps [aria-pressed=true]"))
  expect tab.count(css(".apart")) == min(broken.size, 1) and picked.size == min(broken.size, 1)
  expect picked.all(name => names.has(name))
}

test "a pin isn't labeled like the socket that it doesn't fit" {
  tab = open_tab("/")
  tab.click("Draft standard")
  for (was, signature) in [("JSON", "RSA"), ("CBOR", "ECDSA")] {
    tab.click("Edit {was}")
    tab.type("Name", "TLS_ECDHE_{signature}_WITH_AES_128_GCM_SHA256")
    tab.click("Save")
  }

  tab.click("Profile")
  expect tab.texts(css(".pin.misfit text")) != tab.texts(css(".socket.misfit text"))
}
