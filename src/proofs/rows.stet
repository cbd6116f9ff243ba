// Lemmas about chains of stored citations.
part of rows

proof fn no_chain_enters(sources: Sources, found: Set<Text>, from: Text, links: Int) {
  require has_all_citing(sources, found)
  claim every to: Text {
    if found.has(to) and leads(sources, :any_source, from, to, links) { found.has(from) }
  }

  decreases links

  if links > 0 { no_chain_enters(sources, found, from, links - 1) }
}

// A set that has whatever cites its members has everything downstream of them.
pub proof fn nothing_enters(sources: Sources, found: Set<Text>) {
  require has_all_citing(sources, found)
  claim every from: Text {
    every to: Text {
      if found.has(to) and reaches(sources, :any_source, from, to) { found.has(from) }
    }
  }

  prove every length: Length {
    every from: Text {
      every to: Text {
        if found.has(to) and leads(sources, :any_source, from, to, length.links) { found.has(from) }
      }
    }
  } by {
    no_chain_enters(sources, found, from, length.links)
  }
}

proof fn link_in_front(sources: Sources, from: Text, cited: Text, links: Int) {
  require is_link(sources, :any_source, from, cited)
  claim every to: Text {
    if leads(sources, :any_source, cited, to, links) {
      leads(sources, :any_source, from, to, max(links, 0) + 1)
    }
  }

  decreases links

  if links > 0 { link_in_front(sources, from, cited, links - 1) }
}

proof fn citing_reaches(sources: Sources, from: Text, cited: Text) {
  require is_link(sources, :any_source, from, cited)
  claim every to: Text {
    if reaches(sources, :any_source, cited, to) { reaches(sources, :any_source, from, to) }
  }

  prove every length: Length {
    every to: Text {
      if leads(sources, :any_source, cited, to, length.links) {
        reaches(sources, :any_source, from, to)
      }
    }
  } by {
    link_in_front(sources, from, cited, length.links)
  }
}

// Starting at some origins and taking whatever cites them finds only what's downstream.
pub proof fn citing_passes_on(sources: Sources, origins: [Text]) {
  claim every origin in origins { comes_from(sources, origin, origins) }
  claim every from: Text {
    every cited: Text {
      if is_link(sources, :any_source, from, cited) and comes_from(sources, cited, origins) {
        comes_from(sources, from, origins)
      }
    }
  } by {
    citing_reaches(sources, from, cited)
  }
}

spec fn avoids(sources: Sources, from: Text, edited: [Text]) -> Bool {
  every id in edited { not reaches(sources, :any_source, from, id) }
}

proof fn is_a_chain(sources: Sources, through: Through, from: Text, links: Int) {
  claim every to: Text {
    if leads(sources, through, from, to, links) { leads(sources, :any_source, from, to, links) }
  }

  decreases links

  if links > 0 { is_a_chain(sources, through, from, links - 1) }
}

proof fn chain_reaches(sources: Sources, through: Through, from: Text, length: Length) {
  claim every to: Text {
    if leads(sources, through, from, to, length.links) { reaches(sources, :any_source, from, to) }
  }

  is_a_chain(sources, through, from, length.links)
}

proof fn chains_are_unaffected(
  one: Sources,
  other: Sources,
  edited: [Text],
  through: Through,
  from: Text,
  links: Int,
) {
  require differ_only_at(one, other, edited), avoids(one, from, edited)
  claim every to: Text {
    leads(one, through, from, to, links) == leads(other, through, from, to, links)
  }

  decreases links

  if links <= 0 { return }
  chains_are_unaffected(one, other, edited, through, from, links - 1)
  chain_reaches(one, through, from, Length { links: links - 1 })
}

proof fn reach_is_unaffected(
  one: Sources,
  other: Sources,
  edited: [Text],
  through: Through,
  from: Text,
) {
  require differ_only_at(one, other, edited), avoids(one, from, edited)
  claim every to: Text {
    reaches(one, through, from, to) == reaches(other, through, from, to)
  }

  claim every to: Text {
    if reaches(one, through, from, to) { trace_alike(one.row(to), other.row(to)) }
  }

  prove every length: Length {
    every to: Text {
      leads(one, through, from, to, length.links) == leads(other, through, from, to, length.links)
        and if leads(one, through, from, to, length.links) {
          trace_alike(one.row(to), other.row(to))
        }
    }
  } by {
    chains_are_unaffected(one, other, edited, through, from, length.links)
    chain_reaches(one, through, from, length)
  }
}

// Editing sources can't change whether a group is support, unless it rests on one of them.
pub proof fn is_unaffected(one: Sources, other: Sources, edited: [Text], group: [Text]) {
  require differ_only_at(one, other, edited), not rests_on(one, group, edited)
  claim is_support(one, group) == is_support(other, group)

  prove every source in group { is_standing(one, source) == is_standing(other, source) } by {
    reach_is_unaffected(one, other, edited, :unretracted, source)
  }

  prove every i in 0..group.size {
    every j in 0..group.size {
      share_upstream(one, group[i], group[j]) == share_upstream(other, group[i], group[j])
    }
  } by {
    reach_is_unaffected(one, other, edited, :any_source, group[i])
    reach_is_unaffected(one, other, edited, :any_source, group[j])
  }
}
