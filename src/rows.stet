// What it means for stored sources to support a verdict. These definitions read only the rows, and
// no index or graph, so they're what the code that uses those is held to.
import server/store
import ./provenance { Length, Through }
import ./state { Source, SourceIndexes }

pub type Sources = store.Table<Text, Source, store.InMemory, SourceIndexes>

pub spec fn is_link(sources: Sources, through: Through, from: Text, to: Text) -> Bool {
  sources.row(from) is some(row)
    and (any citation in row.cites { citation.source == to })
    and (through is :any_source or row.retraction is none)
}

// Whether a chain of at most `links` citations leads from one source to the other.
pub spec fn leads(sources: Sources, through: Through, from: Text, to: Text, links: Int) -> Bool {
  decreases links

  from == to
    or (links > 0 and any via: Text {
      is_link(sources, through, via, to) and leads(sources, through, from, via, links - 1)
    })
}

// The same, for a chain of any length.
pub spec fn reaches(sources: Sources, through: Through, from: Text, to: Text) -> Bool {
  any length: Length { leads(sources, through, from, to, length.links) }
}

// Whether one of `group` is among `origins`, or got its information from one of them in the end.
pub spec fn rests_on(sources: Sources, group: [Text], origins: [Text]) -> Bool {
  any source in group {
    any origin in origins { reaches(sources, :any_source, source, origin) }
  }
}

pub spec fn has_all_citing(sources: Sources, found: Set<Text>) -> Bool {
  every from: Text {
    every to: Text {
      if found.has(to) and is_link(sources, :any_source, from, to) { found.has(from) }
    }
  }
}

proof fn no_chain_enters(sources: Sources, found: Set<Text>, from: Text, links: Int) {
  require has_all_citing(sources, found)
  claim every to: Text {
    if found.has(to) and leads(sources, :any_source, from, to, links) { found.has(from) }
  }

  decreases links

  if links > 0 { no_chain_enters(sources, found, from, links - 1) }
}

// A set that has whatever cites its members has everything downstream of them.
pub proof fn nothing_enters(sources: Sources, found: Set<Text>) {
  require has_all_citing(sources, found)
  claim every from: Text {
    every to: Text {
      if found.has(to) and reaches(sources, :any_source, from, to) { found.has(from) }
    }
  }

  prove every length: Length {
    every from: Text {
      every to: Text {
        if found.has(to) and leads(sources, :any_source, from, to, length.links) { found.has(from) }
      }
    }
  } by {
    no_chain_enters(sources, found, from, length.links)
  }
}
