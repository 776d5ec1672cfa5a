// Each feature of a group has a shape of its own, so a pin fits only its own socket.
import ../rules/draft { Draft, FeatureId, max_group_size }

table Shape | path: Literal {
  circle    | "M-8 0a8 8 0 1 0 16 0a8 8 0 1 0-16 0z"
  square    | "M-7-7h14v14h-14z"
  arrow     | "M-7-9L9 0L-7 9z"
  diamond   | "M0-9.5L9.5 0L0 9.5L-9.5 0z"
  cross     | "M-3-9h6v6h6v6h-6v6h-6v-6h-6v-6h6z"
  fork      | "M-8-8h17l-8 8l8 8h-17z"
  star      | "M0-10L3-4L9.5-3L5 2L6 8L0 5L-6 8L-5 2L-9.5-3L-3-4z"
  dome      | "M-5-9a12 9 0 0 1 0 18z"
  hammer    | "M-8-3h9v-6h7v18h-7v-6h-9z"
  hourglass | "M-8-8h16l-5 8l5 8h-16l5-8z"
  slant     | "M-3-8h12l-6 16h-12z"
  funnel    | "M7-9L-9 0L7 9z"
}

expect Shape.all.size == max_group_size

// Returns an SVG path around the origin, which fits in a square of 20 units.
pub fn outline(draft: Draft, id: FeatureId) -> Literal { Shape.all[draft.position(id)].path }

pub view ShapeIcon(draft: Draft, id: FeatureId) {
  <svg class="shape" viewBox="-10 -10 20 20" aria-hidden="true"><path d={outline(draft, id)}/></svg>
}
