import ./fixtures { small_profile }

expect escaped("A|B\n<i>*") == `A\|B \<i>\*`

test "the document has the verdict, the table and both checklists" {
  profile = small_profile([(:sender, :required, "coap"), (:receiver, :forbidden, "json")])
  text = to_markdown(Document { title: "Barns", draft_title: "Farm Link", profile })
  expect text.starts_with("# Barns\n\nA profile of Farm Link.\n\n> Two conforming products could")
  expect text.contains("nothing in common in Transport.\n")
  expect text.lines().filter(line => line.starts_with("| §")) == [
    "| §1.1 | JSON | Encoding | MAY | MUST NOT |  |",
    "| §1.2 | CBOR | Encoding | MUST | MAY |  |",
    "| §2.1 | HTTP | Transport | MAY | MAY |  |",
    "| §2.2 | COAP | Transport | MUST | MAY | CBOR |",
    "| §3.1 | ALARMS | Extras | MAY | MAY | COAP |",
  ]
  expect text.lines().filter(line => line.starts_with("- [") or line.starts_with("## Check")) == [
    "## Checklist for senders",
    "- [ ] **MAY** JSON",
    "- [ ] **MUST** CBOR",
    "- [ ] **MAY** HTTP",
    "- [ ] **MUST** COAP, which needs CBOR",
    "- [ ] **MAY** ALARMS, which needs COAP",
    "## Checklist for receivers",
    "- [ ] **MUST NOT** JSON",
    "- [ ] **MAY** CBOR",
    "- [ ] **MAY** HTTP",
    "- [ ] **MAY** COAP, which needs CBOR",
    "- [ ] **MAY** ALARMS, which needs COAP",
  ]
}
