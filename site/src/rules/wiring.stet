// Lays out a pair of products as two plugs. A sender's features are pins, a receiver's are sockets,
// and each group is a band across both.
import ./draft { Draft, FeatureId, GroupId }
import ./search { Pair }

pub data Contact { pin: FeatureId? = none, socket: FeatureId? = none }

// `first_row` counts the contacts in the bands above.
pub data Band { key group: GroupId, first_row: Int, is_broken: Bool, contacts: List<Contact> }

const rows_in_sight = 10

pub fn bands(draft: Draft, pair: Pair) -> List<Band> {
  // A plug has no feature that its product lacks.
  claim every band in result { are_from(pair, band.contacts) }

  // It has every feature that its product has, in the band of that feature's group.
  claim every id, feature in draft.features { is_drawn(pair, id, feature.group, result) }

  // A band is marked just when its group is essential, and the two share nothing in it.
  claim every band in result {
    draft.groups.get(band.group) is some(group)
      and band.is_broken == (group.is_essential and not pair.meets_in(draft, band.group))
  }

  var found = List<Band>()
  for id, group in draft.groups {
    invariant every member, feature in draft.features {
      _rest.has(feature.group) or is_drawn(pair, member, feature.group, found)
    }

    is_broken = group.is_essential and not pair.meets_in(draft, id)
    contacts = wire(draft.members(id), pair, is_broken)
    if not contacts.is_empty() {
      found.push(Band { group: id, first_row: 0, is_broken, contacts })
    }
  }

  // Tall plugs scroll, so their broken bands go at the top, where they'll be seen.
  if found.sum(band => band.contacts.size) > rows_in_sight {
    found.sort_by(band => not band.is_broken)
  }

  spec sorted = found
  prove every id, feature in draft.features { is_drawn(pair, id, feature.group, sorted) }
  var row = 0
  for edit band in found {
    invariant found.size == sorted.size and every at in 0..found.size {
      found[at].group == sorted[at].group and found[at].contacts == sorted[at].contacts
    }

    band.first_row = row
    row += band.contacts.size
  }

  found
}

spec fn are_from(pair: Pair, contacts: [Contact]) -> Bool {
  every contact in contacts {
    (if contact.pin is some(id) { pair.sender.has(id) })
      and (if contact.socket is some(id) { pair.receiver.has(id) })
  }
}

spec fn is_drawn(pair: Pair, id: FeatureId, group: GroupId, drawn: [Band]) -> Bool {
  if pair.sender.has(id) or pair.receiver.has(id) {
    any band in drawn { band.group == group and is_wired(pair, id, band.contacts) }
  }
}

spec fn is_wired(pair: Pair, id: FeatureId, contacts: [Contact]) -> Bool {
  (if pair.sender.has(id) {
    any contact in contacts { contact.pin == id }
  })
    and (if pair.receiver.has(id) {
      any contact in contacts { contact.socket == id }
    })
}

// In a broken band, the pins face the sockets that they don't fit. Elsewhere a feature that only
// one product has does no harm, so it gets a row to itself.
fn wire(members: [FeatureId], pair: Pair, is_broken: Bool) -> List<Contact> {
  claim are_from(pair, result)
  claim every id in members { is_wired(pair, id, result) }

  pins = members.filter(id => pair.sender.has(id))
  sockets = members.filter(id => pair.receiver.has(id))
  if is_broken {
    rows = max(pins.size, sockets.size)
    return List.filled_by(rows, row => Contact { pin: pins.get(row), socket: sockets.get(row) })
  }

  members.filter(id => pins.has(id) or sockets.has(id)).map(id => Contact {
    pin: if pins.has(id) { id } else { none },
    socket: if sockets.has(id) { id } else { none },
  })
}
