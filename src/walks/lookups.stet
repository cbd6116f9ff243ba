// Looks up what the tables say of one claim or one page.
part of state

// Whether a claim has an unstruck piece from this source on this side.
pub spec fn State.is_offered(self, claim_id: Text, stance: Stance, source: Text) -> Bool {
  any id: Text {
    @evidence.row((claim_id, id)) is some(row)
      and row.struck is none
      and row.stance == stance
      and row.source == source
  }
}

// No more than `size` sources of a claim's evidence on one side stand and are independent.
pub spec fn State.has_at_most(self, claim_id: Text, stance: Stance, size: Int) -> Bool {
  every group: List<Text> {
    if rows.is_support(@sources, group)
        and (every source in group { @is_offered(claim_id, stance, source) }) {
      group.size <= size
    }
  }
}

// The sources of a claim's unstruck evidence on one side, whether or not they still stand.
pub fn State.sources_offered(self, claim_id: Text, stance: Stance) -> List<Text> {
  claim every source: Text { result.has(source) == @is_offered(claim_id, stance, source) }

  pieces = @evidence.all().under(claim_id).values()
  prove every piece in pieces {
    any key: (Text, Text) { key.0 == claim_id and @evidence.row(key) == some(piece) }
  }

  prove every key: (Text, Text) {
    if key.0 == claim_id and @evidence.row(key) is some(row) and row.struck is none {
      @is_offered(claim_id, row.stance, row.source)
    }
  } by {
    prove @evidence.row((claim_id, key.1)) == @evidence.row(key)
  }

  prove every piece in pieces {
    if piece.struck is none { @is_offered(claim_id, piece.stance, piece.source) }
  }

  pieces.filter(row => row.struck is none and row.stance == stance).map(row => copy row.source)
}

// The walk that a search by URL takes has just the sources that have that page, either way.
pub proof fn search_finds_every_address(state: State, page: Text, id: Text) {
  claim state.sources.all_with_key(it => it.url, page).keys().has(id)
    == (state.sources.row(id) is some(source) and source.has_page(page))
}

// Whether someone submitted a claim, added or struck its evidence, or changed its citations.
pub fn State.is_involved(self, name: Str, claim_id: Str) -> Bool {
  // The routes and the rules both rely on this, so it's tied to the rows and not just to the index.
  claim if @claims.row(claim_id) is some(row) and row.submitted_by == name { result }
  claim every evidence_id: Text {
    if @evidence.row((claim_id, evidence_id)) is some(row)
        and (row.added_by == name or row.struck?.struck_by == name) {
      result
    }
  }

  claim if @citation_changes.row((claim_id, name)) is not none { result }

  @claims.get(claim_id)?.submitted_by == name
    or @evidence.count_by(it => it.author, (claim_id, name)) > 0
    or @citation_changes.has((claim_id, name))
}
