// Starts the server on rows that were written straight to its store, without its routes or rules.
import server/rules
import server/saved_state
import server/scenarios
import server/store
import ./desk { staff_file }
import ./main
import ./state { Citation, Claim, Evidence, Prose, Retraction, Source, Strike, Verdict }

// The desk's tables, with no rules on what may be saved in them.
type UncheckedState {
  claims: store.Table<Text, Claim> = store.Table(),
  sources: store.Table<Text, Source> = store.Table(),
  evidence: store.Table<(Text, Text), Evidence> = store.Table(),
  verdicts: store.Table<Text, Verdict> = store.Table(),
}

UncheckedState is store.Tables

UncheckedState is saved_state.Stored {
  fn rules(_before: UncheckedState, _after: UncheckedState, edit _tx: saved_state.Tx) {}
}

const unchecked_database = saved_state.Database<UncheckedState>.new()

// Adds what no route would now: "corrected" cites "release", after 350 struck citations of it.
fn add_older_rows(edit state: UncheckedState, tx: saved_state.Tx) {
  original = Source { title: "A source", url: none, added_by: tx.user_id, added_at: tx.now }
  citation = Citation { source: "release", recorded_by: tx.user_id, recorded_at: tx.now }
  struck = Strike { reason: "A slip", struck_by: tx.user_id, struck_at: tx.now }
  cites = List.filled(350, Citation { ..citation, struck }) + [citation]
  state.sources.insert("release", original)
  state.sources.insert("corrected", Source { ..original, cites })
}

// Adds a text of each kind that's only a zero-width space.
fn add_unseen_texts(edit state: UncheckedState, now: Moment) {
  text: Prose = "\u{200b}"
  source = Source { title: text, url: none, added_by: "cy", added_at: now }
  citation = Citation { source: "release", recorded_by: "cy", recorded_at: now }
  struck = Strike { reason: text, struck_by: "cy", struck_at: now }
  retraction = Retraction { reason: text, retracted_by: "ed", retracted_at: now }
  piece = Evidence {
    source: "unseen",
    stance: :supports,
    note: text,
    added_by: "cy",
    added_at: now,
  }

  state.claims.insert("unseen", Claim { text, submitted_by: "cy", submitted_at: now })
  state.sources.insert("unseen", Source { ..source, cites: [Citation { ..citation, struck }] })
  state.sources.insert("withdrawn", Source { ..source, cites: [citation], retraction })
  state.evidence.insert(("unseen", "noted"), piece)
  state.evidence.insert(("unseen", "struck"), Evidence { ..piece, struck })
}

fn save_older_data() {
  with saved_state.Store = unchecked_database.open() {
    unchecked_database.change(rules.no_caller(), (state, tx) => {
      add_older_rows(edit state, tx)
      add_unseen_texts(edit state, tx.now)
    })
  }
}

fn main_on_older_data() -> u8 {
  save_older_data() catch _ { panic("the older data wasn't saved") }
  main.main()
}

// The desk starts with rows that an older build allowed, and that today's would refuse.
pub fn with_older_data(scene: fn()) {
  scenarios.run(main_on_older_data, files: [("staff.txt", staff_file)], scene)
}

// Saves 200 verdicts that each rest on "article" and on the same 99 originals. Those have long ids,
// so that the verdicts take 80 MB, as 4,300 full ones do. This isn't older data. It skips the rules
// only to set up quickly, since they would recount each verdict and want it signed by a caller.
fn save_large_verdicts() {
  with saved_state.Store = unchecked_database.open() {
    now = Clock.now()
    original = Source { title: "A source", url: none, added_by: "cy", added_at: now }
    citation = Citation { source: "release", recorded_by: "cy", recorded_at: now }
    backing = List.filled_by(99, at => "{at}".pad_start(4_000, '0')) + ["article"]
    unchecked_database.change(rules.no_caller(), (state, _) => {
      for id in backing + ["release"] { state.sources.insert(id, original) }
      state.sources.put("article", Source { ..original, cites: [citation] })
    })

    verdict = Verdict { is_true: true, published_by: "ed", published_at: now, minimum: 2, backing }
    for number in 0..200 {
      unchecked_database.change(rules.no_caller(), (state, _) => {
        id = "{number}"
        state.claims.insert(id, Claim { text: "A claim", submitted_by: "cy", submitted_at: now })
        state.verdicts.insert(id, verdict)
        for at, source in backing {
          piece = Evidence { source, stance: :supports, note: none, added_by: "cy", added_at: now }
          state.evidence.insert((id, "{at}"), piece)
        }
      })
    }
  }
}

fn main_on_large_verdicts() -> u8 {
  save_large_verdicts() catch _ { panic("the large verdicts weren't saved") }
  main.main()
}

pub fn with_large_verdicts(scene: fn()) {
  scenarios.run(main_on_large_verdicts, files: [("staff.txt", staff_file)], scene)
}
