// A product is the set of features that it implements.
import ./draft { Draft, FeatureId, GroupId }
import ./profile { Decision, Profile, Role }
import ./standard { Standard, is_self_contained, unmet_need }

pub type Product = Set<FeatureId>

// This is what the page means by "conforming".
pub spec fn conforms(profile: Profile, role: Role, product: Product) -> Bool {
  draft = profile.standard.draft
  (every id, _ in draft.features {
    if profile.requires(role, id) { product.has(id) }
  })
    and (every id in product { draft.features.has(id) and not profile.forbids(role, id) })
    and is_self_contained(draft, product)
    and covers_essentials(draft, product)
}

pub spec fn covers_essentials(draft: Draft, product: Product) -> Bool {
  every id, group in draft.groups {
    if group.is_essential {
      any feature in product { draft.is_in(feature, id) }
    }
  }
}

// The search asks this very often. A product that has all that its features need only has to obey
// the decisions themselves, which is much quicker than working out every status.
pub fn is_conforming(profile: Profile, role: Role, product: Product) -> Bool {
  claim result == conforms(profile, role, product)

  draft = profile.standard.draft
  if unmet_need(draft, product) is not none { return false }
  proof profile.standard.reliance_is_real(product)
  product.all(id => draft.features.has(id))
    and profile.decisions.all(decision => decision.role != role or obeys(product, decision))
    and bare_group(draft, product) is none
}

fn obeys(product: Product, decision: Decision) -> Bool {
  match decision.status {
    :required => product.has(decision.feature)
    :optional => true
    :forbidden => not product.has(decision.feature)
  }
}

// Returns an essential group from which the product has nothing.
pub fn bare_group(draft: Draft, product: Product) -> GroupId? {
  claim (result is none) == covers_essentials(draft, product)

  var covered = Set<GroupId>()
  for id in product {
    invariant every group: GroupId {
      covered.has(group) == any done in product { not _rest.has(done) and draft.is_in(done, group) }
    }

    if draft.features.get(id) is some(feature) { covered.add(feature.group) }
  }

  for id, group in draft.groups {
    if group.is_essential and not covered.has(id) { return id }
  }

  none
}

// Returns the product that has everything that isn't forbidden.
pub fn fullest(profile: Profile, role: Role) -> Product {
  claim every id: FeatureId {
    result.has(id) == (profile.standard.draft.features.has(id) and not profile.forbids(role, id))
  }

  var product = Set<FeatureId>()
  for id, _ in profile.standard.draft.features {
    if not profile.forbids(role, id) { product.add(id) }
  }

  product
}

// Takes a feature out of a product, along with all that relies on it.
pub fn without(standard: Standard, product: Product, dropped: FeatureId) -> Product {
  claim every id: FeatureId {
    result.has(id) == (product.has(id) and not standard.relies_on(id, dropped))
  }

  claim if product.has(dropped) { result.size < product.size }

  var rest = Set<FeatureId>()
  for id in product {
    invariant rest.size + _rest.size() <= product.size
    invariant if product.has(dropped) and not _rest.has(dropped) {
      rest.size + _rest.size() < product.size
    }

    if not standard.relies_on(id, dropped) { rest.add(id) }
  }

  rest
}
