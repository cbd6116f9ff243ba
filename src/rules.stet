// The rules that every change to the stored data has to pass, whichever route made it. Each is one
// function, which compares the data `before` the change with the data `after` it.
//
// Every rule is tested on every change, and a change that breaks one saves nothing and gets 500.
// - `keeps_rule`, with its `proved require`, also has it proved that no route can break the rule.
//   Use it wherever that proof goes through.
// - `guard_rule` only tests the rule. Each one says why it isn't proved. Most ask about the
//   caller's role, which a route checks by its handler's type, where a proof can't see it.
part of state

pub State is saved_state.Stored {
  // If a change breaks several rules, the log names the first.
  fn rules(before: State, after: State, edit tx: Tx) {
    // A new table won't compile until it's listed here, as a reminder to give it rules.
    State {
      minimum: _,
      claims: _,
      sources: _,
      evidence: _,
      citation_changes: _,
      verdicts: _,
      history: _,
    } = after

    // rules/sources.stet
    provenance_is_kept(before, after, edit tx)
    details_are_fixed(before, after, edit tx)
    citations_are_signed(before, after, edit tx)
    addresses_are_fixed(before, after, edit tx)
    page_is_registered_once(before, after, edit tx)
    editor_retracts(before, after, edit tx)

    // rules/entries.stet
    claims_are_fixed(before, after, edit tx)
    evidence_is_fixed(before, after, edit tx)
    strikes_are_proper(before, after, edit tx)
    texts_are_seen(before, after, edit tx)
    named_sources_exist(before, after, edit tx)

    // rules/involvement.stet
    citation_changes_involve(before, after, edit tx)
    citation_changes_are_fixed(before, after, edit tx)
    editor_is_uninvolved(before, after, edit tx)

    // rules/verdicts.stet
    chief_sets_minimum(before, after, edit tx)
    editor_publishes(before, after, edit tx)
    verdicts_are_recorded(before, after, edit tx)
    history_is_fixed(before, after, edit tx)
    verdicts_have_support(before, after, edit tx)
    supported_verdicts_stay(before, after, edit tx)

    // No route needs the check on support, since each of them keeps every verdict backed. Having
    // a `proved require` here is also what passes those of the rules above on to the routes.
    if not tx.skips_proof {
      proved require if before.is_valid() { after.is_valid() }
    }
  }
}

// Tests each of a source's citations along with the one that was in its place, which is none if
// it's new.
fn all_citations(
  old_row: Source?,
  source: Source,
  is_allowed: fn(Citation?, Citation) -> Bool,
) -> Bool {
  for at, citation in source.cites {
    if not is_allowed(old_row?.cites.get(at), citation) { return false }
  }

  true
}
