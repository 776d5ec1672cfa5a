// The diagram. Both plugs are drawn with their faces at x = 0, and the styles slide them apart.
import ../rules/draft { Draft, FeatureId, GroupId }
import ../rules/product { Product }
import ../rules/search { Pair }
import ../rules/wiring { Band, Contact, bands }
import ../rules/wording { listing }
import ./label { Label }
import ./shapes { outline }

const row_pitch = 30
const rim = 12
const sender_width = 215
const receiver_width = 175

pub view Plugs(draft: Draft, pair: Pair) {
  live wiring = bands(draft, pair)
  live height = max(@wiring.sum(band => band.contacts.size), 1) * row_pitch
  live is_apart = @wiring.any(band => band.is_broken)

  <svg
    class="plugs"
    class.apart={@is_apart}
    viewBox="-315 -40 590 {@height + 60}"
    role="img"
    aria-label={describe(draft, pair)}
  >
    for band in @wiring {
      if band.is_broken { <Stripe band={band} left={-45} width={90}/> }
    }
    <g class="plug role-receiver">
      <Shell width={receiver_width} height={@height}/>
      <text class="caption" x={receiver_width / 2} y="-22">"Receiver"</text>
      for band in @wiring { <Sockets draft={draft} band={band}/> }
    </g>
    <g class="plug role-sender">
      <g transform="scale(-1 1)"><Shell width={sender_width} height={@height}/></g>
      <text class="caption" x={-sender_width / 2} y="-22">"Sender"</text>
      for band in @wiring { <Pins draft={draft} band={band}/> }
    </g>
  </svg>
}

fn describe(draft: Draft, pair: Pair) -> Text {
  "A sender with {contents(draft, pair.sender)}, facing a receiver with {contents(draft, pair.receiver)}"
}

fn contents(draft: Draft, product: Product) -> Text {
  listing(draft.names(draft.in_order().filter(id => product.has(id))))
}

// A plug's body, its ribbed boot and its cable, facing left.
view Shell(width: Int, height: Int) {
  live boot = min(height / 2, 52)

  <g transform="translate({width - 2} {height / 2})">
    <path class="cable" d="M0 0H180"/>
    <path class="signal" d="M0 0H180"/>
    <path class="boot" d="M0 {-@boot}Q8 -17 34 -14V14Q8 17 0 {@boot}z"/>
    <path class="ribs" d="M13 -12v24M20 -11v22M27 -9v18"/>
  </g>
  <rect class="body" x="1" y={-rim} width={width - 1} height={height + 2 * rim} rx={rim}/>
}

view Stripe(band: Band, left: Int, width: Int) {
  <rect
    class="stripe"
    class.broken={band.is_broken}
    x={left}
    y={band.first_row * row_pitch + 1}
    width={width}
    height={band.contacts.size * row_pitch - 2}
    rx="4"
  />
}

view Pins(draft: Draft, band: Band) {
  <Stripe band={band} left={7 - sender_width} width={sender_width - 8}/>
  <Label
    name={draft.groups[band.group].name}
    number={group_number(draft, band.group)}
    peers={draft.groups.values().map(group => group.name)}
    room={76}
    percent={80}
    class="band"
    class.broken={band.is_broken}
    x={14 - sender_width}
    y={middle(band, 0)}
  />
  for row, contact in band.contacts key row {
    id = contact.pin else continue
    <g class="pin {fit(band, contact).name}" transform="translate(0 {middle(band, row)})">
      <g class="metal">
        <path d="M-1-2.5h22v5h-22z"/>
        <path class="head" d={outline(draft, id)} transform="translate(23 0)"/>
      </g>
      <FeatureLabel draft={draft} id={id} x={-8}/>
    </g>
  }
}

view Sockets(draft: Draft, band: Band) {
  <Stripe band={band} left={1} width={receiver_width - 8}/>
  for row, contact in band.contacts key row {
    id = contact.socket else continue
    <g class="socket {fit(band, contact).name}" transform="translate(0 {middle(band, row)})">
      <path class="hole" d="M1-2.5h20v5h-20z"/>
      <path class="hole head" d={outline(draft, id)} transform="translate(23 0)"/>
      <FeatureLabel draft={draft} id={id} x={42}/>
    </g>
  }
}

view FeatureLabel(draft: Draft, id: FeatureId, x: Int) {
  feature = draft.features[id]

  <Label
    name={feature.name}
    number={feature_number(draft, id)}
    peers={draft.names(draft.members(feature.group))}
    room={112}
    class="name"
    x={x}
  />
}

// A typed clause can't tell two names apart, since it may be shared, blank or long. Beside such
// clauses a § would cite one that the draft doesn't have, so these give just the place.
fn feature_number(draft: Draft, id: FeatureId) -> Text {
  if draft.has_clauses() { "#{draft.position(id) + 1}" } else { draft.number(id) }
}

fn group_number(draft: Draft, group: GroupId) -> Text {
  if draft.has_clauses() { draft.section(group).replace("§", "#") } else { draft.section(group) }
}

type Fit = mated | misfit | spare

fn fit(band: Band, contact: Contact) -> Fit {
  if band.is_broken { :misfit } else if contact.pin == contact.socket { :mated } else { :spare }
}

fn middle(band: Band, row: Int) -> Int { (band.first_row + row) * row_pitch + row_pitch / 2 }
