// The open document, and all that's worked out from it.
import storage
import ./rules/document { Document }
import ./rules/profile { Decision }
import ./rules/verdict { judge }
import ./samples

live saved = storage.slot("document", samples.cold_chain())

pub live document = @saved.value
pub live profile = @document.profile
pub live draft = @profile.standard.draft
pub live verdict = judge(@profile)

pub fn commit(next: Document) { @saved.set(next) }

pub fn decide(decisions: [Decision]) {
  var next = copy @document
  for decision in decisions { next.profile.decide(decision) }
  commit(next)
}
