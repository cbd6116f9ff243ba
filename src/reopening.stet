// Reopens the verdicts that a change to a source or to evidence has left short of support. This is
// part of that change, so nobody ever sees a retracted source beside a verdict that needed it.
import server/saved_state { Tx }
import ./backing { all_are_backed, are_backed_but_for_strike, others_are_backed }
import ./independence { sure_count }
import ./rows
import ./state { Cause, Reopening, Stance, State, Verdict }
import ./support { Support }
import ./upstream { Upstream }

// What a claim's verdict can rest on now, and whether that's enough.
data Finding { claim_id: Text, support: Support<Text>, is_enough: Bool }

// Rechecks the verdicts that rest on `source`, which has been retracted or has had a citation
// recorded or struck. Returns the ids of the claims that were reopened.
pub fn after_source_edit(edit state: State, tx: Tx, source: Text, cause: Cause) -> List<Text> {
  claim if others_are_backed(old state, source) { all_are_backed(state) }
  claim every id: Text {
    if (old state).verdicts.row(id) is some(verdict)
        and rows.has_enough_left(state.sources, verdict.backing, verdict.minimum) {
      state.verdicts.has(id)
    }
  }

  // However tangled its evidence is, a verdict that needs up to four sources stays if it has them.
  claim every id: Text {
    if (old state).verdicts.row(id) is some(verdict) and verdict.minimum <= 4 {
      state.verdicts.has(id)
        or (old state).has_at_most(id, Stance.backing(verdict.is_true), verdict.minimum - 1)
    }
  }

  findings = recount_verdicts_on(state, source)
  record(edit state, tx, findings, source, cause)
  claims_left_short(findings)
}

// Rechecks one claim's verdict, after a piece of its evidence from `source` has been struck.
// Returns the claim's id if it was reopened.
pub fn after_piece_strike(edit state: State, tx: Tx, claim_id: Text, source: Text) -> List<Text> {
  claim if are_backed_but_for_strike(old state, claim_id) { all_are_backed(state) }
  claim every id: Text {
    id == claim_id or state.verdicts.row(id) == (old state).verdicts.row(id)
  }

  claim if (old state).verdicts.row(claim_id) is some(was) and was.minimum <= 4 {
    state.verdicts.has(claim_id)
      or (old state).has_at_most(claim_id, Stance.backing(was.is_true), was.minimum - 1)
  }

  claim if (old state).verdicts.row(claim_id) is some(was)
      and rows.has_enough_left(
        state.sources,
        unstruck_backing(old state, claim_id, was),
        was.minimum,
      ) {
    state.verdicts.has(claim_id)
  }

  verdict = state.verdicts.get(claim_id) else return []
  offered = state.sources_offered(claim_id, Stance.backing(verdict.is_true))
  left = verdict.backing_among(offered)
  if left == verdict.backing { return [] }

  findings = [recount(Upstream(state, offered), claim_id, left, offered, verdict.minimum)]
  record(edit state, tx, findings, source, :evidence_struck)
  claims_left_short(findings)
}

spec fn unstruck_backing(state: State, id: Text, verdict: Verdict) -> [Text] {
  verdict.backing.filter(source => state.is_offered(id, Stance.backing(verdict.is_true), source))
}

fn claims_left_short(findings: [Finding]) -> List<Text> {
  findings.filter(finding => not finding.is_enough).map(finding => copy finding.claim_id)
}

fn recount_verdicts_on(state: State, source: Text) -> List<Finding> {
  claim every finding in result { is_right(state, finding) }
  claim every id: Text {
    if state.verdicts.row(id) is some(verdict)
        and rows.rests_on(state.sources, verdict.backing, [source]) {
      any finding in result { finding.claim_id == id }
    }
  }

  resting = state.verdicts_resting_on([source])
  offers =
    resting.map(((id, verdict)) => state.sources_offered(id, Stance.backing(verdict.is_true)))
  traced = Upstream(state, offers.flat_map(offered => copy offered))
  List.filled_by(resting.size, at => {
    (claim_id, verdict) = resting[at]
    recount(traced, claim_id, verdict.backing, offers[at], verdict.minimum)
  })
}

// `left` is those of the verdict's sources that are still among its side's evidence, `offered`.
fn recount(
  traced: Upstream,
  claim_id: Text,
  left: [Text],
  offered: [Text],
  minimum: Int,
) -> Finding {
  support = traced.renew(left, offered, minimum)
  Finding { claim_id, is_enough: support.sources.size >= minimum, support }
}

// A finding's sources count, and it only says that a verdict is short if its own sources are.
// Unless the search stopped early, nothing else in its claim's evidence would be enough either.
spec fn is_right(state: State, finding: Finding) -> Bool {
  Finding { claim_id, support, is_enough } = finding
  verdict = state.verdicts.row(claim_id) else return false
  stance = Stance.backing(verdict.is_true)
  rows.is_support(state.sources, support.sources)
    and (every source in support.sources {
      verdict.backing.has(source) or state.is_offered(claim_id, stance, source)
    })
    and (is_enough or not rows.has_enough_left(state.sources, verdict.backing, verdict.minimum))
    and (is_enough
      or (not support.is_exact and verdict.minimum > sure_count)
      or state.has_at_most(claim_id, stance, verdict.minimum - 1))
}

// A claim's verdict is as it was, unless a finding moved it to other sources or reopened it.
spec fn follows(before: State, after: State, findings: [Finding], id: Text) -> Bool {
  match after.verdicts.row(id) {
    some(verdict) => (any finding in findings {
      finding.claim_id == id and finding.support.sources == verdict.backing
    })
      or (before.verdicts.row(id) == some(verdict)
        and every finding in findings { finding.claim_id != id })
    none => not before.verdicts.has(id)
      or any finding in findings { finding.claim_id == id and not finding.is_enough }
  }
}

fn record(edit state: State, tx: Tx, findings: [Finding], source: Str, cause: Cause) {
  claim every id: Text { follows(old state, state, findings, id) }
  claim every id: Text { is_kept_or_reopened(old state, state, id) }
  claim every key: (Text, Int) {
    if (old state).history.row(key) is some(event) { state.history.row(key) == some(event) }
  }

  claim identical(state, State { ..old state, verdicts: state.verdicts, history: state.history })

  for done, Finding { claim_id, support, is_enough } in findings {
    invariant every id: Text { follows(old state, state, findings[..done], id) }
    invariant every id: Text { is_kept_or_reopened(old state, state, id) }

    if is_enough {
      _ = state.verdicts.update(claim_id, verdict => { verdict.backing = support.sources })
    } else {
      reopening = Reopening {
        cause,
        source,
        reopened_by: tx.user_id,
        reopened_at: tx.now,
        sources_left: support.sources,
      }

      state.verdicts.remove(claim_id)
      state.add_to_history(claim_id, :reopened(reopening))
    }
  }
}

// A claim either has the verdict and the history that it had, or has a reopening added to them.
spec fn is_kept_or_reopened(before: State, after: State, id: Str) -> Bool {
  length = before.history.count_in(:under(id))
  is_reopened = length <= Int.max_value() and after.history.row((id, length)) is some(:reopened(_))
  match after.verdicts.row(id) {
    some(verdict) =>
      verdict.continues(before.verdicts.row(id)) and after.history.count_in(:under(id)) == length
    none => is_reopened or not before.verdicts.has(id)
  }
}
