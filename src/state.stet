// The stored data. rules.stet has the rules that every change to it has to pass.
part rules, rules/entries, rules/involvement, rules/sources, rules/verdicts

import json { Json }
import unicode
import server/saved_state { Tx }
import server/store
import ./access
import ./address
import ./backing { all_are_backed, reopenings_are_needed, verdicts_are_backed }
import ./rows
import ./unseen

// What people write, such as a claim's wording.
pub type Prose = Text where is_prose(it), "must have 1 to 4,000 characters, and can't be blank"

fn is_prose(text: Str) -> Bool {
  text.char_count() <= 4_000 and not unicode.trim(text).is_empty()
}

// What a request may send as one. Saved texts aren't held to this, since older ones may not meet
// it.
pub type NewProse = Prose
  where not unseen.is_blank(it), "must have 1 to 4,000 characters, and can't be blank"

pub data Claim { text: Prose, submitted_by: Text, submitted_at: Moment }

// A record that a piece of evidence or a citation was a mistake. It then counts for nothing.
pub data Strike { reason: Prose, struck_by: Text, struck_at: Moment }

// A record that a source got its information from another.
pub data Citation { source: Text, recorded_by: Text, recorded_at: Moment, struck: Strike? = none }

pub data Retraction { reason: Prose, retracted_by: Text, retracted_at: Moment }

// An address that was added to a source, such as a mobile or an archived copy's.
pub data OtherUrl { url: Text, added_by: Text, added_at: Moment }

pub const max_other_urls = 20

// How many citations a source may have, apart from those that are struck.
pub const max_citations = 200

// How many it may list with those that are struck, which keeps it small enough to retract. A source
// that was saved before this limit may have more.
pub const max_listed_citations = 300

pub data Source {
  title: Prose,
  url: Text?,
  added_by: Text,
  added_at: Moment,
  cites: List<Citation> = [],
  retraction: Retraction? = none,
  other_urls: List<OtherUrl> = [],
}

fn Source.is_original(self) -> Bool { @cites.all(citation => citation.struck is not none) }

// A citation is *further* if it's newly recorded for a source that already cites something.
pub fn Source.cites_further(self, earlier: Source) -> Bool {
  // The route and the rule both rely on this, so a slip here mustn't let one through.
  claim every known in earlier.cites {
    if known.struck is none and @cites.size > earlier.cites.size { result }
  }

  added = @cites.size - earlier.cites.size
  added > 1 or (added == 1 and not earlier.is_original())
}

spec fn Source.has_page(self, page: Text) -> Bool {
  (@url is some(own) and address.page_of(own) == page)
    or any other in @other_urls { address.page_of(other.url) == page }
}

// The pages of its own URL and of the addresses that were added to it.
pub fn Source.pages(self) -> List<Text> {
  claim every page: Text { result.has(page) == @has_page(page) }

  var pages = @other_urls.filter_map(other => address.page_of(other.url))
  if @url is some(own) and address.page_of(own) is some(page) { pages.push(page) }
  pages
}

// Sources that were saved under an older spelling may share a page, so its index isn't unique.
pub data SourceIndexes { url: store.Index<Text>, cites: store.Index<Text> }

pub SourceIndexes is store.Indexes<Text, Source> {
  fn add_keys(edit self, _id: Text, source: Source) {
    claim every id: Text {
      @cites.has(id)
        == ((old @cites).has(id)
          or any citation in source.cites { citation.struck is none and citation.source == id })
    }

    claim every page: Text {
      @url.has(page) == ((old @url).has(page) or source.has_page(page))
    }

    pages = source.pages()
    for done, page in pages {
      invariant every key: Text {
        @url.has(key) == ((old @url).has(key) or pages[..done].has(key))
      }

      @url.add(page)
    }

    for citation in source.cites {
      if citation.struck is none { @cites.add(citation.source) }
    }
  }
}

pub type Stance = supports | refutes

pub Stance is Json {
  supports as "for"
  refutes as "against"
}

// The side whose evidence backs a verdict of true or of false.
pub fn Stance.backing(is_true: Bool) -> Stance {
  claim (result is :supports) == is_true

  if is_true { :supports } else { :refutes }
}

// How many pieces each side of a claim may have, apart from those that are struck.
pub const max_evidence = 500

pub data Evidence {
  source: Text,
  stance: Stance,
  note: Prose?,
  added_by: Text,
  added_at: Moment,
  struck: Strike? = none,
}

// Finds evidence by its claim's id and who added or struck it. Unless it's struck, it's also found
// by its claim's id and its side, and by its source.
pub data EvidenceIndexes {
  author: store.Index<(Text, Text)>,
  side: store.Index<(Text, Text)>,
  source: store.Index<Text>,
}

pub EvidenceIndexes is store.Indexes<(Text, Text), Evidence> {
  fn add_keys(edit self, key: (Text, Text), row: Evidence) {
    @author.add((key.0, row.added_by))
    if row.struck is some(strike) {
      @author.add((key.0, strike.struck_by))
    } else {
      @side.add((key.0, row.stance.name))
      @source.add(row.source)
    }
  }
}

// A record that someone gave a claim's evidence a further origin, by a further citation for
// `source`. Striking one of its citations counts as the same. It's saved since it goes by the
// evidence that the claim had at that moment.
pub data FurtherOrigin { source: Text }

// How many independent sources a verdict needs. No claim could meet a higher one.
pub type Minimum = Int where 1 <= it <= max_evidence

// `minimum` is the desk's when the verdict was published, and `backing` is the independent sources
// that it rests on. Those are replaced if they fall short and its other evidence makes up for it.
pub data Verdict {
  is_true: Bool,
  published_by: Text,
  published_at: Moment,
  minimum: Minimum,
  backing: List<Text>,
} where backing.size >= minimum

// Whether this is the same act of publishing as `old_row`, whatever it rests on by now.
pub fn Verdict.continues(self, old_row: Verdict?) -> Bool {
  earlier = old_row else return false
  (@is_true, @published_by, @published_at, @minimum)
    == (earlier.is_true, earlier.published_by, earlier.published_at, earlier.minimum)
}

// Those of its sources that are still in its evidence, which is all of them until one is struck.
pub fn Verdict.backing_among(self, offered: [Text]) -> List<Text> {
  @backing.filter(source => offered.has(source))
}

pub data VerdictIndexes { backing: store.Index<Text> }

pub VerdictIndexes is store.Indexes<Text, Verdict> {
  fn add_keys(edit self, _claim_id: Text, verdict: Verdict) {
    claim every source in verdict.backing { @backing.has(source) }

    for source in verdict.backing { @backing.add(source) }
  }
}

// What happened to a source. A new citation can show that it wasn't independent after all.
pub type Cause = retraction | citation | evidence_struck | citation_struck

pub data Reopening {
  cause: Cause,
  source: Text,
  reopened_by: Text,
  reopened_at: Moment,
  sources_left: List<Text>,
}

// An entry in a claim's history.
pub type Event = published(Verdict) | reopened(Reopening)

pub type State {
  pub minimum: Minimum = 2,
  pub claims: store.Table<Text, Claim> = store.Table(),
  pub sources: store.Table<Text, Source, store.InMemory, SourceIndexes> = store.Table(),

  // The key is the claim's id, and then the evidence's own.
  pub evidence: store.Table<(Text, Text), Evidence, store.InMemory, EvidenceIndexes> =
    store.Table(),

  // The key is the claim's id, and then who recorded or struck a citation. Only their first is
  // kept.
  pub further_origins: store.Table<(Text, Text), FurtherOrigin> = store.Table(),

  // The verdicts that are published now, by their claims' ids.
  pub verdicts: store.Table<Text, Verdict, store.InMemory, VerdictIndexes> = store.Table(),

  // The key is the claim's id, and then how many events it had before this one.
  pub history: store.Table<(Text, Int), Event> = store.Table(),
}

pub State is store.Tables

pub fn State.add_to_history(edit self, claim_id: Str, take event: Event) {
  @history.insert((claim_id, @history.count_under(claim_id)), event)
}

pub spec fn State.is_offered(self, claim_id: Text, stance: Stance, source: Text) -> Bool {
  any id: Text {
    @evidence.row((claim_id, id)) is some(row)
      and row.struck is none
      and row.stance == stance
      and row.source == source
  }
}

// No more than `size` sources of a claim's evidence on one side stand and are independent.
pub spec fn State.has_at_most(self, claim_id: Text, stance: Stance, size: Int) -> Bool {
  every group: List<Text> {
    if rows.is_support(@sources, group)
        and (every source in group { @is_offered(claim_id, stance, source) }) {
      group.size <= size
    }
  }
}

// The sources of a claim's unstruck evidence on one side, whether or not they still stand.
pub fn State.sources_offered(self, claim_id: Text, stance: Stance) -> List<Text> {
  claim every source: Text { result.has(source) == @is_offered(claim_id, stance, source) }

  pieces = @evidence.all().under(claim_id).values()
  prove every piece in pieces {
    any key: (Text, Text) { key.0 == claim_id and @evidence.row(key) == some(piece) }
  }

  prove every key: (Text, Text) {
    if key.0 == claim_id and @evidence.row(key) is some(row) and row.struck is none {
      @is_offered(claim_id, row.stance, row.source)
    }
  } by {
    prove @evidence.row((claim_id, key.1)) == @evidence.row(key)
  }

  prove every piece in pieces {
    if piece.struck is none { @is_offered(claim_id, piece.stance, piece.source) }
  }

  pieces.filter(row => row.struck is none and row.stance == stance).map(row => copy row.source)
}

// The walk that a search by URL takes has just the sources that have that page, either way.
pub proof fn search_finds_every_address(state: State, page: Text, id: Text) {
  claim state.sources.all_with_key(it => it.url, page).keys().has(id)
    == (state.sources.row(id) is some(source) and source.has_page(page))
}

// These sources, and all that got their information from them, however long the chain.
fn State.downstream_of(self, sources: [Text]) -> Set<Text> {
  claim every source in sources { result.has(source) }
  claim rows.has_all_citing(@sources, result)
  claim every from: Text {
    if result.has(from) { rows.comes_from(@sources, from, sources) }
  }

  proof rows.citing_passes_on(@sources, sources)
  var found = Set.of(sources), done = 0
  while done < found.size {
    invariant every from: Text {
      if found.has(from) { rows.comes_from(@sources, from, sources) }
    }

    invariant every at in 0..done {
      every from: Text {
        if rows.is_link(@sources, :any_source, from, found.key_at(at)) { found.has(from) }
      }
    }

    found.extend(@citing(found.key_at(done)))
    done += 1
  }

  found
}

fn State.citing(self, source: Text) -> List<Text> {
  claim every from: Text {
    result.has(from) == rows.is_link(@sources, :any_source, from, source)
  }

  @sources.all_with_key(it => it.cites, source).keys()
}

fn State.claims_backed_by(self, source: Text) -> List<Text> {
  claim every id: Text {
    if @verdicts.row(id) is some(verdict) and verdict.backing.has(source) { result.has(id) }
  }

  @verdicts.all_with_key(it => it.backing, source).keys()
}

// The published verdicts that rest on one of these sources, or on anything downstream of them.
pub fn State.verdicts_resting_on(self, sources: [Text]) -> List<(Text, Verdict)> {
  claim every id: Text {
    if @verdicts.row(id) is some(verdict) and rows.rests_on(@sources, verdict.backing, sources) {
      any found in result { found.0 == id }
    }
  }

  claim every found in result { @verdicts.row(found.0) == some(found.1) }

  downstream = @downstream_of(sources)
  proof rows.nothing_enters(@sources, downstream)

  var claim_ids = Set<Text>()
  for source in downstream {
    invariant every id: Text {
      if @verdicts.row(id) is some(verdict) {
        every backer in verdict.backing {
          if downstream.has(backer) and not _rest.has(backer) { claim_ids.has(id) }
        }
      }
    }

    claim_ids.extend(@claims_backed_by(source))
  }

  prove every id: Text {
    if @verdicts.row(id) is some(verdict) and rows.rests_on(@sources, verdict.backing, sources) {
      claim_ids.has(id)
    }
  }

  in_order = claim_ids.keys().sorted()
  prove every id: Text { in_order.has(id) == claim_ids.has(id) }
  @verdicts.get_all(in_order)
}

// Whether a claim's unstruck evidence, on either side, has this source or anything downstream.
pub spec fn State.draws_on(self, claim_id: Text, source: Text) -> Bool {
  any key: (Text, Text) {
    key.0 == claim_id
      and @evidence.row(key) is some(row)
      and row.struck is none
      and rows.reaches(@sources, :any_source, row.source, source)
  }
}

pub fn State.claims_drawing_on(self, source: Text) -> List<Text> {
  claim every id: Text { result.has(id) == @draws_on(id, source) }

  downstream = @downstream_of([source])
  proof rows.nothing_enters(@sources, downstream)
  prove every from: Text {
    downstream.has(from) == rows.reaches(@sources, :any_source, from, source)
  }

  var claim_ids = Set<Text>()
  for offered in downstream {
    invariant every id: Text {
      if claim_ids.has(id) { @draws_on(id, source) }
    }

    invariant every key: (Text, Text) {
      if @evidence.row(key) is some(row)
          and row.struck is none
          and downstream.has(row.source)
          and not _rest.has(row.source) {
        claim_ids.has(key.0)
      }
    }

    claim_ids.extend(@claims_offering(offered))
  }

  claim_ids.keys()
}

fn State.claims_offering(self, source: Text) -> List<Text> {
  claim every id: Text {
    result.has(id) == any key: (Text, Text) {
      key.0 == id
        and @evidence.row(key) is some(row)
        and row.struck is none
        and row.source == source
    }
  }

  @evidence.all_with_key(it => it.source, source).keys().map(key => copy key.0)
}

// Whether someone submitted a claim, added or struck its evidence, or changed its origins.
pub fn State.is_involved(self, name: Str, claim_id: Str) -> Bool {
  // The routes and the rules both rely on this, so it's tied to the rows and not just to the index.
  claim if @claims.row(claim_id) is some(row) and row.submitted_by == name { result }
  claim every evidence_id: Text {
    if @evidence.row((claim_id, evidence_id)) is some(row)
        and (row.added_by == name or row.struck?.struck_by == name) {
      result
    }
  }

  claim if @further_origins.row((claim_id, name)) is not none { result }

  @claims.get(claim_id)?.submitted_by == name
    or @evidence.count_by(it => it.author, (claim_id, name)) > 0
    or @further_origins.has((claim_id, name))
}

// What's true of all the rows after every change: each source that they name exists, and each
// published verdict has its support.
pub spec fn State.is_valid(self) -> Bool { @names_known_sources() and all_are_backed(self) }

pub spec fn State.names_known_sources(self) -> Bool {
  (every id: Text {
    if @sources.row(id) is some(row) {
      every citation in row.cites { @sources.has(citation.source) }
    }
  })
    and every key: (Text, Text) {
      if @evidence.row(key) is some(row) { @sources.has(row.source) }
    }
}

pub proof fn new_state_is_valid() { claim State {}.is_valid() }

pub const database = saved_state.Database<State>.new()
