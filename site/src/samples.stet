// Documents to start from. Their standards are made up.
import ./rules/document { Document }
import ./rules/draft { Draft, Feature, Group }
import ./rules/profile { Decision, Profile, Role, Status }
import ./rules/standard { Standard }

// A feature's id, name, note and needs. It can need only the features that come before it.
type Entry = (Str, Str, Str, List<Text>)

pub table Starter | title: Str {
  blank           | "Blank draft"
  cold_chain      | "Sample: cold chain"
  invoices        | "Sample: invoices"
}

pub fn Starter.document(self) -> Document {
  match self {
    :blank => Document {
      title: "Untitled Profile",
      draft_title: "an untitled draft",
      profile: decided(Draft(), []),
    }
    :cold_chain => cold_chain()
    :invoices => invoices()
  }
}

fn cold_chain() -> Document {
  var draft = Draft()
  for name in ["Encoding", "Transport", "Security", "Identity", "Timestamps"] {
    add_group(edit draft, Group { name })
  }

  add_group(edit draft, Group { name: "Extras", is_essential: false })
  fill(edit draft, "encoding", [
    ("json", "JSON", "Every back office reads it.", []),
    ("cbor", "CBOR", "Compact, for coin-cell loggers.", []),
    ("xml", "XML", "Carried over from the first draft.", []),
    ("exi", "EXI", "XML in binary.", ["xml"]),
  ])
  fill(edit draft, "security", [
    ("tls", "TLS 1.3", "Protects a connection.", []),
    ("dtls", "DTLS 1.3", "Protects datagrams.", []),
  ])
  fill(edit draft, "transport", [
    ("https", "HTTPS", "One request for each report.", ["tls"]),
    ("mqtt", "MQTT", "A lasting session with a broker.", ["tls"]),
    ("coap", "CoAP", "For low-power radio.", ["dtls", "cbor"]),
    ("websocket", "WebSocket", "A stream that passes firewalls.", ["https"]),
  ])
  fill(edit draft, "identity", [
    ("certificates", "Certificates", "Issued at the factory.", []),
    ("keys", "Shared keys", "Loaded by the installer.", []),
    ("tokens", "Bearer tokens", "Renewed for each shipment.", ["json", "tls"]),
  ])
  fill(edit draft, "timestamps", [
    ("calendar", "Calendar time", "A date and time, with its zone.", []),
    ("unix", "Unix time", "Seconds since 1970.", []),
    ("uptime", "Uptime", "For devices that have no clock.", []),
  ])
  fill(edit draft, "extras", [
    ("batches", "Batches", "Many readings in one message.", []),
    ("backlog", "Offline backlog", "Catches up after a week at sea.", ["batches", "unix"]),
    ("signatures", "Signed readings", "Evidence for an insurer.", ["cbor", "certificates"]),
    ("alarms", "Live alarms", "Sent when a load gets warm.", ["mqtt"]),
  ])

  profile = decided(draft, [
    (:sender, :forbidden, "xml"),
    (:receiver, :forbidden, "xml"),
    (:sender, :required, "backlog"),
    (:receiver, :required, "backlog"),
    (:receiver, :required, "alarms"),
  ])
  Document { title: "Cold Chain Profile", draft_title: "Sensor Report Exchange, draft 14", profile }
}

fn invoices() -> Document {
  var draft = Draft()
  for name in ["Syntax", "Delivery", "Party ID"] { add_group(edit draft, Group { name }) }

  add_group(edit draft, Group { name: "Extras", is_essential: false })
  fill(edit draft, "syntax", [
    ("ubl", "UBL", "XML, as public buyers like it.", []),
    ("cii", "CII", "XML, as industry likes it.", []),
    ("pdf", "Hybrid PDF", "A page with data inside.", ["cii"]),
    ("edifact", "EDIFACT", "What the wholesalers run.", []),
  ])
  fill(edit draft, "party id", [
    ("tax", "Tax number", "Sole traders may lack one.", []),
    ("location", "Location code", "Bought from a registry.", []),
  ])
  fill(edit draft, "delivery", [
    ("email", "Email", "As an attachment.", ["pdf"]),
    ("network", "Access point", "Through a shared network.", ["ubl", "tax"]),
    ("direct", "Direct link", "Set up for each partner.", ["location"]),
  ])
  fill(edit draft, "extras", [
    ("receipts", "Receipts", "Proof that an invoice arrived.", []),
    ("disputes", "Disputes", "Query one line of an invoice.", ["receipts", "ubl"]),
    ("reverse", "Reverse charge", "The buyer accounts for tax.", ["tax"]),
  ])

  profile = decided(draft, [(:receiver, :required, "reverse")])
  Document {
    title: "Building Trades Profile",
    draft_title: "Open Invoice Exchange, draft 6",
    profile,
  }
}

fn add_group(edit draft: Draft, group: Group) {
  draft.put_group(group.name.lower_ascii(), group) catch _ { panic("a sample isn't a valid draft") }
}

fn fill(edit draft: Draft, group: Str, entries: [Entry]) {
  for (id, name, note, needs) in entries {
    draft.put_feature(id, Feature { name, group, note, needs }) catch _ {
      panic("a sample isn't a valid draft")
    }
  }
}

fn decided(draft: Draft, decisions: [(Role, Status, Str)]) -> Profile {
  var profile = Profile(Standard(draft))
  for (role, status, feature) in decisions { profile.decide(Decision { role, feature, status }) }
  profile
}
