// What an import would do. The preview is read from the very document that confirming puts in
// place.
import ./document { Document }
import ./draft { Draft, FeatureId, GroupId, is_well_named }
import ./matching { revised_draft }
import ./profile { Decision, overturns }
import ./sheet { Sheet }

pub type Revision { pub readonly before: Document, pub readonly after: Document }
  claim @after.title == @before.title and @after.draft_title == @before.draft_title
  claim is_well_named(@after.profile.standard.draft)

  // A feature that remains keeps its ticks, and a new one has none.
  claim @after.ticks == @before.ticks
  claim every tick in @after.ticks {
    if @after.profile.standard.draft.features.has(tick.feature) {
      @before.profile.standard.draft.features.has(tick.feature)
    }
  }

  // No decision is made up. One is lost just when its feature has gone, or a newer one that's kept
  // overturns it.
  claim every decision in @after.profile.decisions { @before.profile.decisions.has(decision) }
  claim every at, older in @before.profile.decisions {
    @after.profile.decisions.has(older)
      == (@after.profile.standard.draft.features.has(older.feature)
        and every newer in @before.profile.decisions[at + 1..] {
          not (@after.profile.decisions.has(newer)
            and overturns(@after.profile.standard.draft, newer, older))
        })
  }

pub fn Revision.new(document: Document, sheet: Sheet) -> Revision {
  claim identical(result.before, document)

  profile = document.profile.carried_over(revised_draft(document, sheet))
  Revision { before: document, after: Document { ..document, profile } }
}

pub fn Revision.changes_nothing(self) -> Bool { @after.is_same_as(@before) }

// `winner` is the newer decision that it clashes with, or none if its feature has gone.
pub data Withdrawal { decision: Decision, winner: Decision? }

pub fn Revision.withdrawals(self) -> List<Withdrawal> {
  // Each decision that's lost is listed, and no other.
  claim result.map(it => it.decision)
    == @before.profile.decisions.filter(it => not @after.profile.decisions.has(it))

  // The reason that's given is true.
  claim every it in result { is_explained(self, it) }

  @before.profile.decisions
    .filter(decision => not @after.profile.decisions.has(decision))
    .map(decision => @withdrawal(decision))
}

spec fn is_explained(revision: Revision, it: Withdrawal) -> Bool {
  draft = revision.after.profile.standard.draft
  decisions = revision.before.profile.decisions
  winner = it.winner else return not draft.features.has(it.decision.feature)
  revision.after.profile.decisions.has(winner)
    and overturns(draft, winner, it.decision)
    and any at, older in decisions { older == it.decision and decisions[at + 1..].has(winner) }
}

fn Revision.withdrawal(self, lost: Decision) -> Withdrawal {
  require @before.profile.decisions.has(lost) and not @after.profile.decisions.has(lost)
  claim result.decision == lost and is_explained(self, result)

  if not @after.profile.standard.draft.features.has(lost.feature) {
    return Withdrawal { decision: lost, winner: none }
  }

  at = @before.profile.decisions.find(lost) else panic("it was one of them")
  rivals = @after.profile.overturned_by(lost)
  winner = @before.profile.decisions[at + 1..].first_where(newer => rivals.has(newer))
  Withdrawal { decision: lost, winner }
}

// Returns the features that are added, changed in any way or removed.
pub fn changed_features(was: Draft, now: Draft) -> List<FeatureId> {
  claim every id: FeatureId {
    result.count_of(id) == if was.features.get(id) != now.features.get(id) { 1 } else { 0 }
  }

  now.in_order().filter(id => was.features.get(id) != now.features.get(id))
    + was.in_order().filter(id => not now.features.has(id))
}

pub fn changed_groups(was: Draft, now: Draft) -> List<GroupId> {
  claim every id: GroupId {
    result.count_of(id) == if was.groups.get(id) != now.groups.get(id) { 1 } else { 0 }
  }

  Set.of(now.groups.keys() + was.groups.keys())
    .keys()
    .filter(id => was.groups.get(id) != now.groups.get(id))
}

// Whether the ids that are in both lists come in another order.
pub fn is_reordered(was: [Text], now: [Text]) -> Bool {
  was.filter(id => now.has(id)) != now.filter(id => was.has(id))
}
