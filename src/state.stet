// The stored data, and the rules that every change to it has to pass.
import json { Json }
import unicode
import server/saved_state { Tx }
import server/store
import ./access
import ./address
import ./backing { all_are_backed, reopenings_are_needed, verdicts_are_backed }
import ./rows
import ./unseen

// What people write, such as a claim's wording.
pub type Prose = Text where is_prose(it), "must have 1 to 4,000 characters, and can't be blank"

fn is_prose(text: Str) -> Bool {
  text.char_count() <= 4_000 and not unicode.trim(text).is_empty()
}

// What a request may send as one. Saved texts aren't held to this, since older ones may not meet
// it.
pub type NewProse = Prose
  where not unseen.is_blank(it), "must have 1 to 4,000 characters, and can't be blank"

// Whether a text is one that was there before, or has something to see.
fn is_old_or_seen(was: Prose?, now: Prose?) -> Bool {
  now == was or not unseen.is_blank(now else return true)
}

pub data Claim { text: Prose, submitted_by: Text, submitted_at: Moment }

// A record that a piece of evidence or a citation was a mistake. It then counts for nothing.
pub data Strike { reason: Prose, struck_by: Text, struck_at: Moment }

// Whether an entry that `made_by` added has the strike that it had, or one that this user may make.
fn is_struck_properly(was: Strike?, now: Strike?, made_by: Str, tx: Tx) -> Bool {
  now == was
    or (now is some(strike)
      and strike.struck_by == tx.user_id
      and strike.struck_at == tx.now
      and (made_by == tx.user_id or tx.role >= access.editor_role))
}

// A record that a source got its information from another.
pub data Citation { source: Text, recorded_by: Text, recorded_at: Moment, struck: Strike? = none }

fn Citation.keeps(self, earlier: Citation) -> Bool {
  self == Citation { ..earlier, struck: earlier.struck else @struck }
}

pub data Retraction { reason: Prose, retracted_by: Text, retracted_at: Moment }

// An address that was added to a source, such as a mobile or an archived copy's.
pub data OtherUrl { url: Text, added_by: Text, added_at: Moment }

pub const max_other_urls = 20

// How many citations a source may have, apart from those that are struck.
pub const max_citations = 200

// How many it may list with those that are struck, which keeps it small enough to retract. A source
// that was saved before this limit may have more.
pub const max_listed_citations = 300

pub data Source {
  title: Prose,
  url: Text?,
  added_by: Text,
  added_at: Moment,
  cites: List<Citation> = [],
  retraction: Retraction? = none,
  other_urls: List<OtherUrl> = [],
}

fn Source.is_original(self) -> Bool { @cites.all(citation => citation.struck is not none) }

fn Source.keeps(self, earlier: Source) -> Bool {
  @cites.size >= earlier.cites.size
    and @all_citations(earlier, (old_entry, now) => now.keeps(old_entry else return true))
    and (earlier.retraction is none or @retraction == earlier.retraction)
}

// Tests each citation along with the one that was in its place, which is none if it's new.
fn Source.all_citations(
  self,
  old_row: Source?,
  is_allowed: fn(Citation?, Citation) -> Bool,
) -> Bool {
  for at, citation in @cites {
    if not is_allowed(old_row?.cites.get(at), citation) { return false }
  }

  true
}

fn Source.has_new_strike(self, earlier: Source) -> Bool {
  not @all_citations(earlier, (old_entry, now) => now.struck == old_entry?.struck)
}

// A citation is *further* if it's newly recorded for a source that already cites something.
pub fn Source.cites_further(self, earlier: Source) -> Bool {
  // The route and the rule both rely on this, so a slip here mustn't let one through.
  claim every known in earlier.cites {
    if known.struck is none and @cites.size > earlier.cites.size { result }
  }

  added = @cites.size - earlier.cites.size
  added > 1 or (added == 1 and not earlier.is_original())
}

spec fn Source.has_page(self, page: Text) -> Bool {
  (@url is some(own) and address.page_of(own) == page)
    or any other in @other_urls { address.page_of(other.url) == page }
}

// The pages of its own URL and of the addresses that were added to it.
pub fn Source.pages(self) -> List<Text> {
  claim every page: Text { result.has(page) == @has_page(page) }

  var pages = @other_urls.filter_map(other => address.page_of(other.url))
  if @url is some(own) and address.page_of(own) is some(page) { pages.push(page) }
  pages
}

// Sources that were saved under an older spelling may share a page, so its index isn't unique.
pub data SourceIndexes { url: store.Index<Text>, cites: store.Index<Text> }

pub SourceIndexes is store.Indexes<Text, Source> {
  fn add_keys(edit self, _id: Text, source: Source) {
    claim every id: Text {
      @cites.has(id)
        == ((old @cites).has(id)
          or any citation in source.cites { citation.struck is none and citation.source == id })
    }

    claim every page: Text {
      @url.has(page) == ((old @url).has(page) or source.has_page(page))
    }

    pages = source.pages()
    for done, page in pages {
      invariant every key: Text {
        @url.has(key) == ((old @url).has(key) or pages[..done].has(key))
      }

      @url.add(page)
    }

    for citation in source.cites {
      if citation.struck is none { @cites.add(citation.source) }
    }
  }
}

pub type Stance = supports | refutes

pub Stance is Json {
  supports as "for"
  refutes as "against"
}

// The side whose evidence backs a verdict of true or of false.
pub fn Stance.backing(is_true: Bool) -> Stance {
  claim (result is :supports) == is_true

  if is_true { :supports } else { :refutes }
}

// How many pieces each side of a claim may have, apart from those that are struck.
pub const max_evidence = 500

pub data Evidence {
  source: Text,
  stance: Stance,
  note: Prose?,
  added_by: Text,
  added_at: Moment,
  struck: Strike? = none,
}

fn Evidence.keeps(self, earlier: Evidence) -> Bool {
  self == Evidence { ..earlier, struck: earlier.struck else @struck }
}

// Finds evidence by its claim's id and who added or struck it. Unless it's struck, it's also found
// by its claim's id and its side, and by its source.
pub data EvidenceIndexes {
  author: store.Index<(Text, Text)>,
  side: store.Index<(Text, Text)>,
  source: store.Index<Text>,
}

pub EvidenceIndexes is store.Indexes<(Text, Text), Evidence> {
  fn add_keys(edit self, key: (Text, Text), row: Evidence) {
    @author.add((key.0, row.added_by))
    if row.struck is some(strike) {
      @author.add((key.0, strike.struck_by))
    } else {
      @side.add((key.0, row.stance.name))
      @source.add(row.source)
    }
  }
}

// A record that someone gave a claim's evidence a further origin, by a further citation for
// `source`. Striking one of its citations counts as the same. It's saved since it goes by the
// evidence that the claim had at that moment.
pub data FurtherOrigin { source: Text }

// How many independent sources a verdict needs. No claim could meet a higher one.
pub type Minimum = Int where 1 <= it <= max_evidence

// `minimum` is the desk's when the verdict was published, and `backing` is the independent sources
// that it rests on. Those are replaced if they fall short and its other evidence makes up for it.
pub data Verdict {
  is_true: Bool,
  published_by: Text,
  published_at: Moment,
  minimum: Minimum,
  backing: List<Text>,
} where backing.size >= minimum

// Whether this is the same act of publishing as `old_row`, whatever it rests on by now.
pub fn Verdict.continues(self, old_row: Verdict?) -> Bool {
  earlier = old_row else return false
  (@is_true, @published_by, @published_at, @minimum)
    == (earlier.is_true, earlier.published_by, earlier.published_at, earlier.minimum)
}

// Those of its sources that are still in its evidence, which is all of them until one is struck.
pub fn Verdict.backing_among(self, offered: [Text]) -> List<Text> {
  @backing.filter(source => offered.has(source))
}

pub data VerdictIndexes { backing: store.Index<Text> }

pub VerdictIndexes is store.Indexes<Text, Verdict> {
  fn add_keys(edit self, _claim_id: Text, verdict: Verdict) {
    claim every source in verdict.backing { @backing.has(source) }

    for source in verdict.backing { @backing.add(source) }
  }
}

// What happened to a source. A new citation can show that it wasn't independent after all.
pub type Cause = retraction | citation | evidence_struck | citation_struck

pub data Reopening {
  cause: Cause,
  source: Text,
  reopened_by: Text,
  reopened_at: Moment,
  sources_left: List<Text>,
}

// An entry in a claim's history.
pub type Event = published(Verdict) | reopened(Reopening)

pub type State {
  pub minimum: Minimum = 2,
  pub claims: store.Table<Text, Claim> = store.Table(),
  pub sources: store.Table<Text, Source, store.InMemory, SourceIndexes> = store.Table(),

  // The key is the claim's id, and then the evidence's own.
  pub evidence: store.Table<(Text, Text), Evidence, store.InMemory, EvidenceIndexes> =
    store.Table(),

  // The key is the claim's id, and then who recorded or struck a citation. Only their first is
  // kept.
  pub further_origins: store.Table<(Text, Text), FurtherOrigin> = store.Table(),

  // The verdicts that are published now, by their claims' ids.
  pub verdicts: store.Table<Text, Verdict, store.InMemory, VerdictIndexes> = store.Table(),

  // The key is the claim's id, and then how many events it had before this one.
  pub history: store.Table<(Text, Int), Event> = store.Table(),
}

pub State is store.Tables

pub fn State.add_to_history(edit self, claim_id: Str, take event: Event) {
  @history.insert((claim_id, @history.count_under(claim_id)), event)
}

pub spec fn State.is_offered(self, claim_id: Text, stance: Stance, source: Text) -> Bool {
  any id: Text {
    @evidence.row((claim_id, id)) is some(row)
      and row.struck is none
      and row.stance == stance
      and row.source == source
  }
}

// No more than `size` sources of a claim's evidence on one side stand and are independent.
pub spec fn State.has_at_most(self, claim_id: Text, stance: Stance, size: Int) -> Bool {
  every group: List<Text> {
    if rows.is_support(@sources, group)
        and (every source in group { @is_offered(claim_id, stance, source) }) {
      group.size <= size
    }
  }
}

// The sources of a claim's unstruck evidence on one side, whether or not they still stand.
pub fn State.sources_offered(self, claim_id: Text, stance: Stance) -> List<Text> {
  claim every source: Text { result.has(source) == @is_offered(claim_id, stance, source) }

  pieces = @evidence.all().under(claim_id).values()
  prove every piece in pieces {
    any key: (Text, Text) { key.0 == claim_id and @evidence.row(key) == some(piece) }
  }

  prove every key: (Text, Text) {
    if key.0 == claim_id and @evidence.row(key) is some(row) and row.struck is none {
      @is_offered(claim_id, row.stance, row.source)
    }
  } by {
    prove @evidence.row((claim_id, key.1)) == @evidence.row(key)
  }

  prove every piece in pieces {
    if piece.struck is none { @is_offered(claim_id, piece.stance, piece.source) }
  }

  pieces.filter(row => row.struck is none and row.stance == stance).map(row => copy row.source)
}

// The walk that a search by URL takes has just the sources that have that page, either way.
pub proof fn search_finds_every_address(state: State, page: Text, id: Text) {
  claim state.sources.all_with_key(it => it.url, page).keys().has(id)
    == (state.sources.row(id) is some(source) and source.has_page(page))
}

// These sources, and all that got their information from them, however long the chain.
fn State.downstream_of(self, sources: [Text]) -> Set<Text> {
  claim every source in sources { result.has(source) }
  claim rows.has_all_citing(@sources, result)
  claim every from: Text {
    if result.has(from) { rows.comes_from(@sources, from, sources) }
  }

  proof rows.citing_passes_on(@sources, sources)
  var found = Set.of(sources), done = 0
  while done < found.size {
    invariant every from: Text {
      if found.has(from) { rows.comes_from(@sources, from, sources) }
    }

    invariant every at in 0..done {
      every from: Text {
        if rows.is_link(@sources, :any_source, from, found.key_at(at)) { found.has(from) }
      }
    }

    found.extend(@citing(found.key_at(done)))
    done += 1
  }

  found
}

fn State.citing(self, source: Text) -> List<Text> {
  claim every from: Text {
    result.has(from) == rows.is_link(@sources, :any_source, from, source)
  }

  @sources.all_with_key(it => it.cites, source).keys()
}

fn State.claims_backed_by(self, source: Text) -> List<Text> {
  claim every id: Text {
    if @verdicts.row(id) is some(verdict) and verdict.backing.has(source) { result.has(id) }
  }

  @verdicts.all_with_key(it => it.backing, source).keys()
}

// The published verdicts that rest on one of these sources, or on anything downstream of them.
pub fn State.verdicts_resting_on(self, sources: [Text]) -> List<(Text, Verdict)> {
  claim every id: Text {
    if @verdicts.row(id) is some(verdict) and rows.rests_on(@sources, verdict.backing, sources) {
      any found in result { found.0 == id }
    }
  }

  claim every found in result { @verdicts.row(found.0) == some(found.1) }

  downstream = @downstream_of(sources)
  proof rows.nothing_enters(@sources, downstream)

  var claim_ids = Set<Text>()
  for source in downstream {
    invariant every id: Text {
      if @verdicts.row(id) is some(verdict) {
        every backer in verdict.backing {
          if downstream.has(backer) and not _rest.has(backer) { claim_ids.has(id) }
        }
      }
    }

    claim_ids.extend(@claims_backed_by(source))
  }

  prove every id: Text {
    if @verdicts.row(id) is some(verdict) and rows.rests_on(@sources, verdict.backing, sources) {
      claim_ids.has(id)
    }
  }

  in_order = claim_ids.keys().sorted()
  prove every id: Text { in_order.has(id) == claim_ids.has(id) }
  @verdicts.get_all(in_order)
}

// Whether a claim's unstruck evidence, on either side, has this source or anything downstream.
pub spec fn State.draws_on(self, claim_id: Text, source: Text) -> Bool {
  any key: (Text, Text) {
    key.0 == claim_id
      and @evidence.row(key) is some(row)
      and row.struck is none
      and rows.reaches(@sources, :any_source, row.source, source)
  }
}

pub fn State.claims_drawing_on(self, source: Text) -> List<Text> {
  claim every id: Text { result.has(id) == @draws_on(id, source) }

  downstream = @downstream_of([source])
  proof rows.nothing_enters(@sources, downstream)
  prove every from: Text {
    downstream.has(from) == rows.reaches(@sources, :any_source, from, source)
  }

  var claim_ids = Set<Text>()
  for offered in downstream {
    invariant every id: Text {
      if claim_ids.has(id) { @draws_on(id, source) }
    }

    invariant every key: (Text, Text) {
      if @evidence.row(key) is some(row)
          and row.struck is none
          and downstream.has(row.source)
          and not _rest.has(row.source) {
        claim_ids.has(key.0)
      }
    }

    claim_ids.extend(@claims_offering(offered))
  }

  claim_ids.keys()
}

fn State.claims_offering(self, source: Text) -> List<Text> {
  claim every id: Text {
    result.has(id) == any key: (Text, Text) {
      key.0 == id
        and @evidence.row(key) is some(row)
        and row.struck is none
        and row.source == source
    }
  }

  @evidence.all_with_key(it => it.source, source).keys().map(key => copy key.0)
}

// Whether someone submitted a claim, added or struck its evidence, or changed its origins.
pub fn State.is_involved(self, name: Str, claim_id: Str) -> Bool {
  // The routes and the rules both rely on this, so it's tied to the rows and not just to the index.
  claim if @claims.row(claim_id) is some(row) and row.submitted_by == name { result }
  claim every evidence_id: Text {
    if @evidence.row((claim_id, evidence_id)) is some(row)
        and (row.added_by == name or row.struck?.struck_by == name) {
      result
    }
  }

  claim if @further_origins.row((claim_id, name)) is not none { result }

  @claims.get(claim_id)?.submitted_by == name
    or @evidence.count_by(it => it.author, (claim_id, name)) > 0
    or @further_origins.has((claim_id, name))
}

// What's true of all the rows after every change: each source that they name exists, and each
// published verdict has its support.
pub spec fn State.is_valid(self) -> Bool { @names_known_sources() and all_are_backed(self) }

pub spec fn State.names_known_sources(self) -> Bool {
  (every id: Text {
    if @sources.row(id) is some(row) {
      every citation in row.cites { @sources.has(citation.source) }
    }
  })
    and every key: (Text, Text) {
      if @evidence.row(key) is some(row) { @sources.has(row.source) }
    }
}

pub proof fn new_state_is_valid() { claim State {}.is_valid() }

pub const database = saved_state.Database<State>.new()

pub State is saved_state.Stored {
  // This runs after every change, whichever route made it. If a rule is broken, nothing is saved.
  fn rules(before: State, after: State, edit tx: Tx) {
    // A new table won't compile until it's listed here.
    State { minimum, claims, sources, evidence, further_origins, verdicts, history } = after

    only_chief = minimum == before.minimum or tx.role >= access.chief_role
    tx.guard_rule("only a chief sets the minimum", only_chief)

    claims_are_fixed = claims.all_changes(before.claims, (_, old_row, new_row) => {
      old_row is none and new_row?.submitted_by == tx.user_id
    })

    kept_claims_are_fixed =
      tx.keeps_rule("a claim names its submitter, and is never changed", claims_are_fixed)
    proved require kept_claims_are_fixed

    provenance_is_kept = sources.all_changes(before.sources, (_, old_row, new_row) => {
      new_row is some(now) and (old_row is none or (old_row is some(was) and now.keeps(was)))
    })

    kept_provenance_is_kept =
      tx.keeps_rule("what's known of a source is never taken back", provenance_is_kept)
    proved require kept_provenance_is_kept

    details_are_fixed = sources.all_changes(before.sources, (_, old_row, new_row) => {
      (was, now) = (old_row else return true, new_row else return true)
      (now.title, now.url, now.added_by, now.added_at)
        == (was.title, was.url, was.added_by, was.added_at)
    })

    kept_details_are_fixed =
      tx.keeps_rule("a source keeps the details that it was registered with", details_are_fixed)
    proved require kept_details_are_fixed

    citations_are_signed = sources.all_changes(before.sources, (_, old_row, new_row) => {
      source = new_row else return true
      source.all_citations(old_row, (old_entry, now) => {
        now.recorded_by == (old_entry?.recorded_by else tx.user_id)
      })
    })

    kept_citations_are_signed =
      tx.keeps_rule("a citation names whoever recorded it", citations_are_signed)
    proved require kept_citations_are_signed

    addresses_are_fixed = sources.all_changes(before.sources, (_, old_row, new_row) => {
      now = new_row?.other_urls else return true
      was = old_row?.other_urls else []
      was.size <= now.size
        and now[..was.size] == was
        and now[was.size..].all(other => other.added_by == tx.user_id and other.added_at == tx.now)
    })

    kept_addresses_are_fixed = tx.keeps_rule(
      "an added address is signed and dated, and never changed or removed",
      addresses_are_fixed,
    )
    proved require kept_addresses_are_fixed

    page_is_new = sources.all_changes(before.sources, (_, old_row, new_row) => {
      source = new_row else return true
      known = old_row?.pages() else []
      source.pages().all(page => known.has(page) or sources.count_by(it => it.url, page) == 1)
    })

    tx.guard_rule("a page is registered once", page_is_new)

    // This covers a source that's retracted from the start, too.
    editor_retracts = sources.all_changes(before.sources, (_, old_row, new_row) => {
      retraction = new_row?.retraction else return true
      old_row?.retraction is not none
        or (retraction.retracted_by == tx.user_id and tx.role >= access.editor_role)
    })

    tx.guard_rule("a source is retracted by an editor, in their own name", editor_retracts)

    evidence_is_fixed = evidence.all_changes(before.evidence, (_, old_row, new_row) => {
      now = new_row else return false
      if old_row is some(was) { now.keeps(was) } else { now.added_by == tx.user_id }
    })

    kept_evidence_is_fixed = tx.keeps_rule(
      "evidence names who added it, and only changes by one strike",
      evidence_is_fixed,
    )
    proved require kept_evidence_is_fixed

    pieces_are_struck_properly = evidence.all_changes(before.evidence, (_, old_row, new_row) => {
      now = new_row else return true
      is_struck_properly(old_row?.struck, now.struck, now.added_by, tx)
    })

    citations_are_struck_properly = sources.all_changes(before.sources, (_, old_row, new_row) => {
      source = new_row else return true
      source.all_citations(old_row, (old_entry, now) => {
        is_struck_properly(old_entry?.struck, now.struck, now.recorded_by, tx)
      })
    })

    strikes_are_proper = pieces_are_struck_properly and citations_are_struck_properly
    kept_strikes_are_proper = tx.keeps_rule(
      "a strike is signed and dated by the entry's maker or an editor",
      strikes_are_proper,
    )
    proved require kept_strikes_are_proper

    claims_are_seen = claims.all_changes(before.claims, (_, old_row, new_row) => {
      is_old_or_seen(old_row?.text, new_row?.text)
    })

    sources_are_seen = sources.all_changes(before.sources, (_, old_row, new_row) => {
      source = new_row else return true
      is_old_or_seen(old_row?.title, source.title)
        and is_old_or_seen(old_row?.retraction?.reason, source.retraction?.reason)
        and source.all_citations(old_row, (old_entry, now) => {
          is_old_or_seen(old_entry?.struck?.reason, now.struck?.reason)
        })
    })

    pieces_are_seen = evidence.all_changes(before.evidence, (_, old_row, new_row) => {
      is_old_or_seen(old_row?.note, new_row?.note)
        and is_old_or_seen(old_row?.struck?.reason, new_row?.struck?.reason)
    })

    texts_are_seen = claims_are_seen and sources_are_seen and pieces_are_seen
    kept_texts_are_seen = tx.keeps_rule("a new text has something to see", texts_are_seen)
    proved require kept_texts_are_seen

    // Tracing panics at a source that's missing, which would block every retraction that led there.
    cited_sources_exist = sources.all_changes(before.sources, (_, old_row, new_row) => {
      source = new_row else return true
      source.all_citations(old_row, (old_entry, now) => {
        old_entry?.source == now.source or sources.has(now.source)
      })
    })

    sources_exist = cited_sources_exist
      and evidence.all_new_values(before.evidence, row => copy row.source, id => sources.has(id))

    kept_sources_exist =
      tx.keeps_rule("citations and evidence name sources that exist", sources_exist)
    proved require kept_sources_exist

    by_an_editor = verdicts.all_changes(before.verdicts, (_, old_row, new_row) => {
      verdict = new_row else return true
      if verdict.continues(old_row) { return true }
      verdict.published_by == tx.user_id
        and tx.role >= access.editor_role
        and verdict.minimum == before.minimum
    })

    tx.guard_rule("a verdict is published by an editor, under the desk's minimum", by_an_editor)

    // It goes by the verdicts that were out before, since the citation may reopen some.
    citer_is_involved = sources.all_changes(before.sources, (id, old_row, new_row) => {
      (was, now) = (old_row else return true, new_row else return true)
      if not now.cites_further(was) and not now.has_new_strike(was) { return true }
      before.claims_drawing_on(id).all(claim_id => {
        further_origins.has((claim_id, tx.user_id))
          and before.verdicts.get(claim_id)?.published_by != tx.user_id
      })
    })

    kept_citer_is_involved =
      tx.keeps_rule("a further or struck citation counts as adding evidence", citer_is_involved)
    proved require kept_citer_is_involved

    origins_are_fixed = further_origins.all_changes(
      before.further_origins,
      ((_, name), old_row, _) => old_row is none and name == tx.user_id,
    )

    kept_origins_are_fixed =
      tx.keeps_rule("a further origin names who gave it, and is never changed", origins_are_fixed)
    proved require kept_origins_are_fixed

    // This can be broken by publishing, or by adding or striking evidence afterward.
    publisher_is_uninvolved = verdicts.all_changes(before.verdicts, (id, old_row, new_row) => {
      verdict = new_row else return true
      verdict.continues(old_row) or not after.is_involved(verdict.published_by, id)
    })

    publisher_stays_out = evidence.all_changes(before.evidence, ((id, _), old_row, new_row) => {
      verdict = verdicts.get(id) else return true
      old_row is not none or new_row?.added_by != verdict.published_by
    })

    // This goes by the verdict that was out before, since the strike may reopen it.
    publisher_strikes_nothing = evidence.all_changes(before.evidence, ((id, _), _, new_row) => {
      strike = new_row?.struck else return true
      before.verdicts.get(id)?.published_by != strike.struck_by
    })

    editor_is_uninvolved =
      publisher_is_uninvolved and publisher_stays_out and publisher_strikes_nothing
    kept_editor_is_uninvolved =
      tx.keeps_rule("a verdict's editor isn't involved in its claim", editor_is_uninvolved)
    proved require kept_editor_is_uninvolved

    is_recorded = verdicts.all_changes(before.verdicts, (id, old_row, new_row) => {
      if new_row is some(verdict) and verdict.continues(old_row) { return true }

      event = history.get((id, before.history.count_under(id))) else return false
      if new_row is some(verdict) { event == :published(verdict) } else { event is :reopened(_) }
    })

    kept_is_recorded = tx.keeps_rule("a change of verdict is added to the history", is_recorded)
    proved require kept_is_recorded

    history_is_fixed = history.all_old_rows(before.history, _ => false)
    kept_history_is_fixed = tx.keeps_rule("the history is never rewritten", history_is_fixed)
    proved require kept_history_is_fixed

    tx.guard_rule("a published verdict has its support", verdicts_are_backed(before, after))
    tx.guard_rule(
      "a verdict with enough support stays published",
      reopenings_are_needed(before, after),
    )

    // No route needs the check on support, since each of them keeps every verdict backed.
    if not tx.skips_proof {
      proved require if before.is_valid() { after.is_valid() }
    }
  }
}
