// What it means for stored sources to support a verdict. These definitions read only the rows, and
// no index or graph, so they're what the code that uses those is held to.
part proofs/rows

import server/store
import ./provenance { Length, Through }
import ./state { Source, SourceIndexes }

pub type Sources = store.Table<Text, Source, store.InMemory, SourceIndexes>

pub spec fn is_link(sources: Sources, through: Through, from: Text, to: Text) -> Bool {
  sources.row(from) is some(row)
    and (any citation in row.cites { citation.struck is none and citation.source == to })
    and (through is :any_source or row.retraction is none)
}

// Whether a chain of at most `links` citations leads from one source to the other.
pub spec fn leads(sources: Sources, through: Through, from: Text, to: Text, links: Int) -> Bool {
  decreases links

  from == to
    or (links > 0 and any via: Text {
      is_link(sources, through, via, to) and leads(sources, through, from, via, links - 1)
    })
}

// The same, for a chain of any length.
pub spec fn reaches(sources: Sources, through: Through, from: Text, to: Text) -> Bool {
  any length: Length { leads(sources, through, from, to, length.links) }
}

pub spec fn share_upstream(sources: Sources, one: Text, other: Text) -> Bool {
  any origin: Text {
    reaches(sources, :any_source, one, origin) and reaches(sources, :any_source, other, origin)
  }
}

pub spec fn cites_nothing(row: Source) -> Bool {
  every citation in row.cites { citation.struck is not none }
}

// A chain with no retraction on the way leads from this source to one that cites nothing.
pub spec fn is_standing(sources: Sources, source: Text) -> Bool {
  any origin: Text {
    reaches(sources, :unretracted, source, origin)
      and sources.row(origin) is some(row)
      and cites_nothing(row)
      and row.retraction is none
  }
}

// Every one of these sources stands, and no two of them share anything upstream.
pub spec fn is_support(sources: Sources, group: [Text]) -> Bool {
  (every source in group { is_standing(sources, source) }) and every i in 0..group.size {
    every j in 0..group.size { i == j or not share_upstream(sources, group[i], group[j]) }
  }
}

pub spec fn supports_at_most(sources: Sources, offered: [Text], size: Int) -> Bool {
  every group: List<Text> {
    if is_support(sources, group) and (every source in group { offered.has(source) }) {
      group.size <= size
    }
  }
}

pub spec fn still_standing(sources: Sources, group: [Text]) -> [Text] {
  group.filter(source => is_standing(sources, source))
}

// Those of `group` that still stand are independent, and there are at least `minimum` of them.
pub spec fn has_enough_left(sources: Sources, group: [Text], minimum: Int) -> Bool {
  left = still_standing(sources, group)
  is_support(sources, left) and left.size >= minimum
}

// Whether `source` is among `origins`, or got its information from one of them in the end.
pub spec fn comes_from(sources: Sources, source: Text, origins: [Text]) -> Bool {
  any origin in origins { reaches(sources, :any_source, source, origin) }
}

pub spec fn rests_on(sources: Sources, group: [Text], origins: [Text]) -> Bool {
  any source in group { comes_from(sources, source, origins) }
}

pub spec fn has_all_citing(sources: Sources, found: Set<Text>) -> Bool {
  every from: Text {
    every to: Text {
      if found.has(to) and is_link(sources, :any_source, from, to) { found.has(from) }
    }
  }
}

// Whether two rows agree on all that tracing reads, as they do if one just has another address.
pub fn trace_alike(one: Source?, other: Source?) -> Bool {
  match (one, other) {
    (some(was), some(now)) => was.cites == now.cites and was.retraction == now.retraction
    else => one is none and other is none
  }
}

pub spec fn differ_only_at(one: Sources, other: Sources, edited: [Text]) -> Bool {
  every id: Text { edited.has(id) or trace_alike(one.row(id), other.row(id)) }
}
