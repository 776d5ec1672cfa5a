// Lays out a pair of products as two plugs. A sender's features are pins, a receiver's are sockets,
// and each group is a band across both.
import ./draft { Draft, FeatureId, GroupId }
import ./search { Pair }

pub data Contact { pin: FeatureId? = none, socket: FeatureId? = none }

// `first_row` counts the contacts in the bands above.
pub data Band { key group: GroupId, first_row: Int, is_broken: Bool, contacts: List<Contact> }

const rows_in_sight = 10

pub fn bands(draft: Draft, pair: Pair) -> List<Band> {
  var found = List<Band>()
  for id, group in draft.groups {
    is_broken = group.is_essential and not pair.meets_in(draft, id)
    contacts = wire(draft.members(id), pair, is_broken)
    if not contacts.is_empty() {
      found.push(Band { group: id, first_row: 0, is_broken, contacts })
    }
  }

  // Tall plugs scroll, so their broken bands go at the top, where they'll be seen.
  if found.sum(band => band.contacts.size) > rows_in_sight {
    found.sort_by(band => not band.is_broken)
  }

  var row = 0
  for edit band in found {
    band.first_row = row
    row += band.contacts.size
  }

  found
}

// In a broken band, the pins face the sockets that they don't fit. Elsewhere a feature that only
// one product has does no harm, so it gets a row to itself.
fn wire(members: [FeatureId], pair: Pair, is_broken: Bool) -> List<Contact> {
  pins = members.filter(id => pair.sender.has(id))
  sockets = members.filter(id => pair.receiver.has(id))
  if is_broken {
    rows = max(pins.size, sockets.size)
    return List.filled_by(rows, row => Contact { pin: pins.get(row), socket: sockets.get(row) })
  }

  members.filter(id => pins.has(id) or sockets.has(id)).map(id => Contact {
    pin: if pins.has(id) { id } else { none },
    socket: if sockets.has(id) { id } else { none },
  })
}
