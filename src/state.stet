// The stored data: its rows, their indexes and the tables. rules.stet lists the rules that every
// change to it has to pass, and walks/ has the questions that take more than one row to answer.
part rules, rules/entries, rules/involvement, rules/sources, rules/verdicts
part walks/downstream, walks/lookups

import json { Json }
import unicode
import server/saved_state { Tx }
import server/store
import ./access
import ./backing { all_are_backed, reopenings_are_needed, verdicts_are_backed }
import ./rows
import ./unseen
import ./urls

// What people write, such as a claim's wording, as it may be saved.
pub type Prose = Text where is_prose(it)

fn is_prose(text: Str) -> Bool {
  text.char_count() <= 4_000 and not unicode.trim(text).is_empty()
}

// Prose with something to see, which is all that a request may send. Saved texts aren't held to
// this, since older ones may not meet it.
pub type VisibleProse = Text
  where is_prose(it) and not unseen.is_blank(it),
    "must have 1 to 4,000 characters, and can't be blank"

pub data Claim { text: Prose, submitted_by: Text, submitted_at: Moment }

// A record that a piece of evidence or a citation was a mistake. It then counts for nothing.
pub data Strike { reason: Prose, struck_by: Text, struck_at: Moment }

// A record that a source got its information from another.
pub data Citation { source: Text, recorded_by: Text, recorded_at: Moment, struck: Strike? = none }

pub data Retraction { reason: Prose, retracted_by: Text, retracted_at: Moment }

// An address that was added to a source, such as a mobile or an archived copy's.
pub data OtherUrl { url: Text, added_by: Text, added_at: Moment }

pub const max_other_urls = 20

// How many citations a source may have, apart from those that are struck.
pub const max_citations = 200

// How many it may list with those that are struck, which keeps it small enough to retract. A source
// that was saved before this limit may have more.
pub const max_listed_citations = 300

pub data Source {
  title: Prose,
  url: Text?,
  added_by: Text,
  added_at: Moment,
  cites: List<Citation> = [],
  retraction: Retraction? = none,
  other_urls: List<OtherUrl> = [],
}

fn Source.is_original(self) -> Bool { @cites.all(citation => citation.struck is not none) }

// A citation is *further* if it's newly recorded for a source that already cites something.
pub fn Source.cites_further(self, earlier: Source) -> Bool {
  // The route and the rule both rely on this, so a slip here mustn't let one through.
  claim every known in earlier.cites {
    if known.struck is none and @cites.size > earlier.cites.size { result }
  }

  added = @cites.size - earlier.cites.size
  added > 1 or (added == 1 and not earlier.is_original())
}

spec fn Source.has_page(self, page: Text) -> Bool {
  (@url is some(own) and urls.page_of(own) == page)
    or any other in @other_urls { urls.page_of(other.url) == page }
}

// The pages of its own URL and of the addresses that were added to it.
pub fn Source.pages(self) -> List<Text> {
  claim every page: Text { result.has(page) == @has_page(page) }

  var pages = @other_urls.filter_map(other => urls.page_of(other.url))
  if @url is some(own) and urls.page_of(own) is some(page) { pages.push(page) }
  pages
}

// Sources that were saved under an older spelling may share a page, so its index isn't unique.
pub data SourceIndexes { url: store.Index<Text>, cites: store.Index<Text> }

pub SourceIndexes is store.Indexes<Text, Source> {
  fn add_keys(edit self, _id: Text, source: Source) {
    claim every id: Text {
      @cites.has(id)
        == ((old @cites).has(id)
          or any citation in source.cites { citation.struck is none and citation.source == id })
    }

    claim every page: Text {
      @url.has(page) == ((old @url).has(page) or source.has_page(page))
    }

    pages = source.pages()
    for done, page in pages {
      invariant every key: Text {
        @url.has(key) == ((old @url).has(key) or pages[..done].has(key))
      }

      @url.add(page)
    }

    for citation in source.cites {
      if citation.struck is none { @cites.add(citation.source) }
    }
  }
}

pub type Stance = supports | refutes

pub Stance is Json {
  supports as "for"
  refutes as "against"
}

// The side whose evidence backs a verdict of true or of false.
pub fn Stance.backing(is_true: Bool) -> Stance {
  claim (result is :supports) == is_true

  if is_true { :supports } else { :refutes }
}

// How many pieces each side of a claim may have, apart from those that are struck.
pub const max_evidence = 500

pub data Evidence {
  source: Text,
  stance: Stance,
  note: Prose?,
  added_by: Text,
  added_at: Moment,
  struck: Strike? = none,
}

// Finds evidence by its claim's id and who added or struck it. Unless it's struck, it's also found
// by its claim's id and its side, and by its source.
pub data EvidenceIndexes {
  author: store.Index<(Text, Text)>,
  side: store.Index<(Text, Text)>,
  source: store.Index<Text>,
}

pub EvidenceIndexes is store.Indexes<(Text, Text), Evidence> {
  fn add_keys(edit self, key: (Text, Text), row: Evidence) {
    @author.add((key.0, row.added_by))
    if row.struck is some(strike) {
      @author.add((key.0, strike.struck_by))
    } else {
      @side.add((key.0, row.stance.name))
      @source.add(row.source)
    }
  }
}

// A record that someone changed where a claim's evidence came from, which involves them in it. They
// recorded a further citation for `source`, or struck one of its citations. It's saved since it
// goes by the evidence that the claim had at that moment.
pub data CitationChange { source: Text }

// How many independent sources a verdict needs. No claim could meet a higher one.
pub type Minimum = Int where 1 <= it <= max_evidence

// `minimum` is the desk's when the verdict was published, and `backing` is the independent sources
// that it rests on. Those are replaced if they fall short and its other evidence makes up for it.
pub data Verdict {
  is_true: Bool,
  published_by: Text,
  published_at: Moment,
  minimum: Minimum,
  backing: List<Text>,
} where backing.size >= minimum

// Whether this is the same act of publishing as `old_row`, whatever it rests on by now.
pub fn Verdict.continues(self, old_row: Verdict?) -> Bool {
  earlier = old_row else return false
  (@is_true, @published_by, @published_at, @minimum)
    == (earlier.is_true, earlier.published_by, earlier.published_at, earlier.minimum)
}

// Those of its sources that are still in its evidence, which is all of them until one is struck.
pub fn Verdict.backing_among(self, offered: [Text]) -> List<Text> {
  @backing.filter(source => offered.has(source))
}

pub data VerdictIndexes { backing: store.Index<Text> }

pub VerdictIndexes is store.Indexes<Text, Verdict> {
  fn add_keys(edit self, _claim_id: Text, verdict: Verdict) {
    claim every source in verdict.backing { @backing.has(source) }

    for source in verdict.backing { @backing.add(source) }
  }
}

// The kind of change that left a verdict short. Even a new citation can, by showing that a source
// wasn't independent after all.
pub type Cause = retraction | citation | evidence_struck | citation_struck

// `source` is the one that was retracted, whose citations changed, or that the struck piece named.
pub data Reopening {
  cause: Cause,
  source: Text,
  reopened_by: Text,
  reopened_at: Moment,
  sources_left: List<Text>,
}

// An entry in a claim's history.
pub type Event = published(Verdict) | reopened(Reopening)

pub type State {
  pub minimum: Minimum = 2,
  pub claims: store.Table<Text, Claim> = store.Table(),
  pub sources: store.Table<Text, Source, store.InMemory, SourceIndexes> = store.Table(),

  // The key is the claim's id, and then the evidence's own.
  pub evidence: store.Table<(Text, Text), Evidence, store.InMemory, EvidenceIndexes> =
    store.Table(),

  // The key is the claim's id, and then who made the change. Only their first is kept.
  pub citation_changes: store.Table<(Text, Text), CitationChange> = store.Table(),

  // The verdicts that are published now, by their claims' ids.
  pub verdicts: store.Table<Text, Verdict, store.InMemory, VerdictIndexes> = store.Table(),

  // The key is the claim's id, and then how many events it had before this one.
  pub history: store.Table<(Text, Int), Event> = store.Table(),
}

pub State is store.Tables {
  // Saved data has this table under the name that it had before citations could be struck.
  citation_changes as "further_origins"
}

pub fn State.add_to_history(edit self, claim_id: Str, take event: Event) {
  @history.insert((claim_id, @history.count_under(claim_id)), event)
}

// What's true of all the rows after every change: each source that they name exists, and each
// published verdict has its support.
pub spec fn State.is_valid(self) -> Bool { @names_known_sources() and all_are_backed(self) }

pub spec fn State.names_known_sources(self) -> Bool {
  (every id: Text {
    if @sources.row(id) is some(row) {
      every citation in row.cites { @sources.has(citation.source) }
    }
  })
    and every key: (Text, Text) {
      if @evidence.row(key) is some(row) { @sources.has(row.source) }
    }
}

pub proof fn new_state_is_valid() { claim State {}.is_valid() }

pub const database = saved_state.Database<State>.new()
