// What striking a piece of evidence and striking a citation have in common.
import error
import json { Json }
import server/saved_state { Tx }
import ./access
import ./state { VisibleProse, Strike }

pub data StrikeView { reason: Text, struck_by: Text, struck_at: Moment }

pub fn view(struck: Strike?) -> StrikeView? {
  Strike { reason, struck_by, struck_at } = try struck
  StrikeView { reason, struck_by, struck_at }
}

pub data NewStrike is Json { reason: VisibleProse }

// Returns this user's strike of an entry that `made_by` added, or fails if they may not make it.
pub fn NewStrike.sign(self, tx: Tx, made_by: Str) -> Strike {
  if made_by != tx.user_id and tx.role < access.editor_role {
    fail error.forbidden("only an editor may strike what someone else added", code: "forbidden")
  }

  Strike { reason: @reason, struck_by: tx.user_id, struck_at: tx.now }
}
