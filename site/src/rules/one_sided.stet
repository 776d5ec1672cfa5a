// A feature is one-sided if senders must have it and receivers must not. The verdict misses those,
// since it asks only whether a pair shares something in each essential group.
import ./draft { FeatureId }
import ./profile { Profile }
import ./standard { depends_on }
import ./wording { listing }

// Returns them in the order of the requirements table.
pub fn one_sided(profile: Profile) -> List<FeatureId> {
  claim every id: FeatureId {
    result.count_of(id) == if is_one_sided(profile, id) { 1 } else { 0 }
  }

  profile.standard.draft.in_order()
    .filter(id => profile.requires(:sender, id) and profile.forbids(:receiver, id))
}

spec fn is_one_sided(profile: Profile, id: FeatureId) -> Bool {
  profile.standard.draft.features.has(id)
    and profile.status(:sender, id) == :required
    and profile.status(:receiver, id) == :forbidden
}

// This goes wherever the verdict does.
pub fn one_sided_warning(profile: Profile) -> Text? {
  claim (result is none) == every id: FeatureId { not is_one_sided(profile, id) }

  // Without a warning, nothing that's asked of senders depends on what receivers are denied.
  claim if result is none {
    every asked in profile.decisions {
      every denied in profile.decisions {
        if (asked.role, asked.status) == (:sender, :required)
            and (denied.role, denied.status) == (:receiver, :forbidden) {
          not depends_on(profile.standard.draft, asked.feature, denied.feature)
        }
      }
    }
  }

  proof profile.standard.reliance_is_dependence()
  ids = one_sided(profile)
  if ids.is_empty() { return none }
  "Senders must have {listing(profile.standard.draft.names(ids))}, which receivers must not have."
}
