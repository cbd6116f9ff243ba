// Reopens the verdicts that a change to a source has left short of support. This is part of that
// change, so nobody ever sees a retracted source beside a verdict that needed it.
import server/saved_state { Tx }
import ./state { Cause, Reopening, Stance, State }
import ./upstream { Upstream }

// Call this after editing `source`. Returns the ids of the claims that were reopened.
pub fn review(edit state: State, edit tx: Tx, source: Str, cause: Cause) -> List<Text> {
  at_risk = state.verdicts_resting_on([source]).map(((id, verdict)) => {
    (id, verdict, state.sources_offered(id, Stance.backing(verdict.is_true)))
  })

  traced = Upstream(state, at_risk.flat_map(((_, _, offered)) => copy offered))
  var reopened = List<Text>()
  for (id, verdict, offered) in at_risk {
    backing = traced.renew(verdict.backing, offered, verdict.minimum)
    if backing.size >= verdict.minimum {
      _ = state.verdicts.update(id, row => { row.backing = backing })
      continue
    }

    reopening = Reopening {
      cause,
      source,
      reopened_by: tx.user_id,
      reopened_at: tx.now,
      sources_left: backing,
    }

    state.verdicts.remove(id)
    state.history.insert((id, tx.new_id()), :reopened(reopening))
    reopened.push(id)
  }

  reopened
}
