import json
import ./file_keys { key_problem }
import ./fixtures { small_revision }
import ./generated { FeatureCount, any_document }
import ./model_sheet { any_sheet }
import ./ripple { changed_statuses }
import ./sheet { read_sheet }

expect not is_reordered(["a", "b", "c"], ["x", "a", "c"]) and is_reordered(["a", "b"], ["b", "a"])

test "a decision that's withdrawn takes no older one with it, and is never given as a reason" {
  revision = small_revision(
    [
      (:sender, :forbidden, "json"), (:sender, :required, "http"), (:sender, :forbidden, "cbor"),
      (:receiver, :required, "alarms"),
    ],
    "Group,Feature,Needs\nG,JSON\nG,CBOR\nG,HTTP,JSON; CBOR",
  )
  decisions = revision.before.profile.decisions
  expect revision.after.profile.decisions == [decisions[0], decisions[2]]
  expect revision.withdrawals() == [
    Withdrawal { decision: decisions[1], winner: decisions[2] },
    Withdrawal { decision: decisions[3], winner: none },
  ]
  (was, now) = (revision.before.profile, revision.after.profile)
  expect changed_statuses(was, now, [:sender], :as_in_table) == ["http"]
  expect changed_statuses(was, now, [:receiver], :as_in_table) == ["cbor"]
}

test "after any import, something is listed just if something differs, and a saved file opens" (
  size: FeatureCount,
) {
  document = any_document(size)
  was = document.profile.standard.draft
  revision = Revision(document, read_sheet(any_sheet(was).text()))
  now = revision.after.profile.standard.draft
  expect revision.changes_nothing()
    == (changed_features(was, now).is_empty()
      and changed_groups(was, now).is_empty()
      and not is_reordered(was.groups.keys(), now.groups.keys())
      and not is_reordered(was.in_order(), now.in_order()))

  file = json.pretty(json.encode(revision.after))
  opened = json.decode<Document>(file)
  expect key_problem(file) is none and opened.naming_problem() is none
  expect opened.is_same_as(revision.after)
}
