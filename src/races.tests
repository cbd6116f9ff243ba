// Requests that are sent at the same time. With `only: []` a simulation has no faults, and just the
// order of the server's tasks changes.
import tasks
import server/scenarios
import ./desk {
  Slip, Slip, Slip, Slip, add_address, add_evidence, claim_backed_by, give_verdict, is_published,
  new_source, published_on, record_citation, record_retraction, register_url, show_claim,
  show_source, sources_at, with_server,
}

with scenarios

test "a verdict that races a retraction doesn't stay published" {
  with_server(() => {
    release = new_source()
    id = claim_backed_by([release, new_source()])
    statuses = simulate(only: [], () => tasks.map_index(2, at => {
      if at == 0 { give_verdict(id).status() } else { record_retraction(release).status() }
    }))

    status = show_claim(id).text_at("status")
    expect (statuses == [201, 200] and status == "reopened")
      or (statuses == [409, 200] and status == "open")
  })
}

test "an editor who adds evidence and publishes at once does only one of them" {
  with_server(() => {
    (id, source) = (claim_backed_by([new_source(), new_source()]), new_source())
    statuses = simulate(only: [], () => tasks.map_index(2, at => {
      if at == 0 {
        give_verdict(id).status()
      } else {
        add_evidence(id, source, name: "ed").status()
      }
    }))

    expect statuses.sorted() == [201, 403]
  })
}

test "an editor who gives a further origin and publishes at once does only one of them" {
  with_server(() => {
    (article, origin) = (new_source([new_source()]), new_source())
    id = claim_backed_by([article, new_source()])
    statuses = simulate(only: [], () => tasks.map_index(2, at => {
      if at == 0 {
        give_verdict(id).status()
      } else {
        record_citation(article, origin, "ed").status()
      }
    }))

    expect statuses == [201, 403] or statuses == [403, 200]
  })
}

test "two retractions at once reopen a verdict that either would leave published" {
  with_server(() => {
    sources = [new_source(), new_source(), new_source()]
    id = published_on(sources)
    replies = simulate(only: [], () => tasks.map_index(2, at => record_retraction(sources[at])))
    expect replies.sum(reply => reply.int_at("reopened_claims.size")) == 1 and not is_published(id)
  })
}

test "an editor who strikes and publishes at once does only one of them" {
  with_server(() => {
    slip = Slip()
    statuses = simulate(only: [], () => tasks.map_index(2, at => {
      if at == 0 { give_verdict(slip.claim_id).status() } else { slip.strike("ed").status() }
    }))

    expect statuses == [201, 403] or statuses == [403, 200]
  })
}

test "of two strikes that race a verdict, one is saved, and the verdict doesn't stay published" {
  with_server(() => {
    slip = Slip()
    statuses = simulate(only: [], () => tasks.map_index(3, at => {
      if at == 2 {
        give_verdict(slip.claim_id).status()
      } else {
        slip.strike(["cy", "eve"][at]).status()
      }
    }))

    expect statuses[..2].sorted() == [200, 409]
    status = show_claim(slip.claim_id).text_at("status")
    expect (statuses[2] == 201 and status == "reopened")
      or (statuses[2] == 409 and status == "open")
  })
}

test "of three sources that are given one page at once, just one gets it" {
  with_server(() => {
    (sources, link) = ([new_source(), new_source()], "https://city.example/a")
    replies = simulate(only: [], () => tasks.map_index(3, at => {
      if at == 2 { register_url(link) } else { add_address(sources[at], link) }
    }))

    accepted = replies.filter(reply => reply.status() != 409)
    expect accepted.size == 1 and sources_at(link) == [accepted[0].text_at("id")]
  })
}

test "of two addresses that race a retraction for a source's last place, one is saved" {
  with_server(() => {
    source = new_source()
    for number in 2..=20 { _ = add_address(source, "https://wire.example/{number}") }
    statuses = simulate(only: [], () => tasks.map_index(3, at => {
      if at == 2 {
        record_retraction(source).status()
      } else {
        add_address(source, "https://wire.example/{at}").status()
      }
    }))

    expect statuses[..2].sorted() == [200, 409] and statuses[2] == 200
    shown = show_source(source)
    expect shown.int_at("other_urls.size") == 20 and shown.json_at("retraction") != "null"
  })
}
