// Reopens the verdicts that a change to a source has left short of support. This is part of that
// change, so nobody ever sees a retracted source beside a verdict that needed it.
import server/saved_state { Tx }
import ./state { Cause, Reopening, Stance, State }
import ./upstream { Upstream }

// What a claim's verdict can rest on now, and whether that's enough.
data Finding { claim_id: Text, backing: List<Text>, is_enough: Bool }

// Call this after editing `source`. Returns the ids of the claims that were reopened.
pub fn review(edit state: State, tx: Tx, source: Str, cause: Cause) -> List<Text> {
  findings = reassess(state, source)
  record(edit state, tx, findings, source, cause)
  findings.filter(finding => not finding.is_enough).map(finding => copy finding.claim_id)
}

fn reassess(state: State, source: Str) -> List<Finding> {
  at_risk = state.verdicts_resting_on([source]).map(((id, verdict)) => {
    (id, verdict, state.sources_offered(id, Stance.backing(verdict.is_true)))
  })

  traced = Upstream(state, at_risk.flat_map(((_, _, offered)) => copy offered))
  at_risk.map(((claim_id, verdict, offered)) => {
    backing = traced.renew(verdict.backing, offered, verdict.minimum).sources
    Finding { claim_id, backing, is_enough: backing.size >= verdict.minimum }
  })
}

fn record(edit state: State, tx: Tx, findings: [Finding], source: Str, cause: Cause) {
  claim every id: Text { is_kept_or_reopened(old state, state, id) }
  claim every key: (Text, Int) {
    if (old state).history.row(key) is some(event) { state.history.row(key) == some(event) }
  }

  claim identical(state, State { ..old state, verdicts: state.verdicts, history: state.history })

  for Finding { claim_id, backing, is_enough } in findings {
    invariant every id: Text { is_kept_or_reopened(old state, state, id) }

    if is_enough {
      _ = state.verdicts.update(claim_id, verdict => { verdict.backing = backing })
    } else {
      reopening = Reopening {
        cause,
        source,
        reopened_by: tx.user_id,
        reopened_at: tx.now,
        sources_left: backing,
      }

      state.verdicts.remove(claim_id)
      state.add_to_history(claim_id, :reopened(reopening))
    }
  }
}

// A claim either has the verdict and the history that it had, or has a reopening added to them.
spec fn is_kept_or_reopened(before: State, after: State, id: Str) -> Bool {
  length = before.history.count_in(:under(id))
  is_reopened = length <= Int.max_value() and after.history.row((id, length)) is some(:reopened(_))
  match after.verdicts.row(id) {
    some(verdict) =>
      verdict.continues(before.verdicts.row(id)) and after.history.count_in(:under(id)) == length
    none => is_reopened or not before.verdicts.has(id)
  }
}
