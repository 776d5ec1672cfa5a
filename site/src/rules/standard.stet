// A draft with its chains of needs worked out, so that the other rules never have to follow one.
import ./draft { Draft, FeatureId }

// Each feature in the set has all that it needs there too.
pub spec fn is_self_contained(draft: Draft, ids: Set<FeatureId>) -> Bool {
  every id, feature in draft.features {
    if ids.has(id) {
      every need in feature.needs { ids.has(need) }
    }
  }
}

// This is what the page means by "depends on": nothing can have `id` and do without `other`.
pub spec fn depends_on(draft: Draft, id: FeatureId, other: FeatureId) -> Bool {
  every ids: Set<FeatureId> {
    if ids.has(id) and is_self_contained(draft, ids) { ids.has(other) }
  }
}

// A feature's closure is the smallest self-contained set that has it.
pub spec fn is_closure(draft: Draft, id: FeatureId, ids: Set<FeatureId>) -> Bool {
  ids.has(id) and is_self_contained(draft, ids) and is_unavoidable(draft, id, ids)
}

// No self-contained set can have this feature and leave out any of `ids`.
pub spec fn is_unavoidable(draft: Draft, id: FeatureId, ids: Set<FeatureId>) -> Bool {
  every other: Set<FeatureId> {
    if other.has(id) and is_self_contained(draft, other) {
      every need in ids { other.has(need) }
    }
  }
}

pub type Standard { pub readonly draft: Draft, closures: Map<FeatureId, Set<FeatureId>> }
  claim every id, _ in @draft.features { @closures.has(id) }
  claim every id, ids in @closures { is_closure(@draft, id, ids) }

pub fn Standard.new(draft: Draft) -> Standard {
  claim identical(result.draft, draft)

  var closures = Map<FeatureId, Set<FeatureId>>()
  for id, _ in draft.features { closures[id] = closure(draft, id) }
  Standard { draft, closures }
}

// Nothing is added twice, so this ends even if features need each other in a circle.
fn closure(draft: Draft, start: FeatureId) -> Set<FeatureId> {
  claim is_closure(draft, start, result)

  var found = Set<FeatureId>()
  found.add(start)
  while unmet_need(draft, found) is some((_, need)) {
    invariant found.has(start) and is_unavoidable(draft, start, found)

    found.add(need)
  }

  found
}

// Returns a feature in the set, with something that it needs and the set lacks.
pub fn unmet_need(draft: Draft, ids: Set<FeatureId>) -> (FeatureId, FeatureId)? {
  claim (result is none) == is_self_contained(draft, ids)
  claim if result is some((id, need)) {
    ids.has(id) and draft.features.get(id) is some(feature) and feature.needs.has(need)
  }

  for id, feature in draft.features {
    if not ids.has(id) { continue }
    for need in feature.needs {
      if not ids.has(need) { return (id, need) }
    }
  }

  none
}

// Whether nothing can have `id` without having `other`. A feature relies on itself.
pub fn Standard.relies_on(self, id: FeatureId, other: FeatureId) -> Bool {
  id == other or (@closures.get(id) is some(ids) and ids.has(other))
}

pub proof fn Standard.reliance_is_dependence(self) {
  claim every id, _ in @draft.features {
    every other: FeatureId { @relies_on(id, other) == depends_on(@draft, id, other) }
  }
}

pub proof fn Standard.reliance_is_real(self, ids: Set<FeatureId>) {
  require is_self_contained(@draft, ids)
  claim every id in ids {
    every other: FeatureId {
      if @relies_on(id, other) { ids.has(other) }
    }
  }
}

pub proof fn Standard.reliance_is_complete(self) {
  claim every id, feature in @draft.features {
    every need in feature.needs { @relies_on(id, need) }
  }

  claim every a: FeatureId {
    every b: FeatureId {
      every c: FeatureId {
        if @relies_on(a, b) and @relies_on(b, c) { @relies_on(a, c) }
      }
    }
  }
}
