// Walks from a source to everything that cites it, and on to the verdicts and claims that use
// those. upstream.stet goes the other way.
part of state

// These sources, and all that got their information from them, however long the chain.
fn State.downstream_of(self, sources: [Text]) -> Set<Text> {
  claim every source in sources { result.has(source) }
  claim rows.has_all_citing(@sources, result)
  claim every from: Text {
    if result.has(from) { rows.comes_from(@sources, from, sources) }
  }

  proof rows.citing_passes_on(@sources, sources)
  var found = Set.of(sources), done = 0
  while done < found.size {
    invariant every from: Text {
      if found.has(from) { rows.comes_from(@sources, from, sources) }
    }

    invariant every at in 0..done {
      every from: Text {
        if rows.is_link(@sources, :any_source, from, found.key_at(at)) { found.has(from) }
      }
    }

    found.extend(@citing(found.key_at(done)))
    done += 1
  }

  found
}

fn State.citing(self, source: Text) -> List<Text> {
  claim every from: Text {
    result.has(from) == rows.is_link(@sources, :any_source, from, source)
  }

  @sources.all_with_key(it => it.cites, source).keys()
}

fn State.claims_backed_by(self, source: Text) -> List<Text> {
  claim every id: Text {
    if @verdicts.row(id) is some(verdict) and verdict.backing.has(source) { result.has(id) }
  }

  @verdicts.all_with_key(it => it.backing, source).keys()
}

// The published verdicts that rest on one of these sources, or on anything downstream of them.
pub fn State.verdicts_resting_on(self, sources: [Text]) -> List<(Text, Verdict)> {
  claim every id: Text {
    if @verdicts.row(id) is some(verdict) and rows.rests_on(@sources, verdict.backing, sources) {
      any found in result { found.0 == id }
    }
  }

  claim every found in result { @verdicts.row(found.0) == some(found.1) }

  downstream = @downstream_of(sources)
  proof rows.nothing_enters(@sources, downstream)

  var claim_ids = Set<Text>()
  for source in downstream {
    invariant every id: Text {
      if @verdicts.row(id) is some(verdict) {
        every backer in verdict.backing {
          if downstream.has(backer) and not _rest.has(backer) { claim_ids.has(id) }
        }
      }
    }

    claim_ids.extend(@claims_backed_by(source))
  }

  prove every id: Text {
    if @verdicts.row(id) is some(verdict) and rows.rests_on(@sources, verdict.backing, sources) {
      claim_ids.has(id)
    }
  }

  in_order = claim_ids.keys().sorted()
  prove every id: Text { in_order.has(id) == claim_ids.has(id) }
  @verdicts.get_all(in_order)
}

// Whether a claim's unstruck evidence, on either side, has this source or anything downstream.
pub spec fn State.draws_on(self, claim_id: Text, source: Text) -> Bool {
  any key: (Text, Text) {
    key.0 == claim_id
      and @evidence.row(key) is some(row)
      and row.struck is none
      and rows.reaches(@sources, :any_source, row.source, source)
  }
}

pub fn State.claims_drawing_on(self, source: Text) -> List<Text> {
  claim every id: Text { result.has(id) == @draws_on(id, source) }

  downstream = @downstream_of([source])
  proof rows.nothing_enters(@sources, downstream)
  prove every from: Text {
    downstream.has(from) == rows.reaches(@sources, :any_source, from, source)
  }

  var claim_ids = Set<Text>()
  for offered in downstream {
    invariant every id: Text {
      if claim_ids.has(id) { @draws_on(id, source) }
    }

    invariant every key: (Text, Text) {
      if @evidence.row(key) is some(row)
          and row.struck is none
          and downstream.has(row.source)
          and not _rest.has(row.source) {
        claim_ids.has(key.0)
      }
    }

    claim_ids.extend(@claims_offering(offered))
  }

  claim_ids.keys()
}

fn State.claims_offering(self, source: Text) -> List<Text> {
  claim every id: Text {
    result.has(id) == any key: (Text, Text) {
      key.0 == id
        and @evidence.row(key) is some(row)
        and row.struck is none
        and row.source == source
    }
  }

  @evidence.all_with_key(it => it.source, source).keys().map(key => copy key.0)
}
