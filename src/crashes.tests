// Changes that have to be saved whole or not at all. Each test runs many times, with a crash, a
// power loss or a disk fault at a different point.
import server/scenarios
import ./desk {
  Slip, Slip, Slip, Slip, add_address, claim_backed_by, give_verdict, history_of, is_published,
  new_source, published_on, record_citation, record_retraction, show_source, sources_at,
  with_server,
}

with scenarios

test "whatever fails, a retraction and its reopenings are saved together" {
  with_server(() => {
    release = new_source()
    ids = [published_on([release, new_source()]), published_on([release, new_source()])]
    reply = simulate(() => record_retraction(release))

    is_retracted = show_source(release).json_at("retraction") != "null"
    if reply.end is :status(200) { expect is_retracted }
    for id in ids {
      expect is_published(id) == not is_retracted
      expect history_of(id).int_at("items.size") == if is_retracted { 2 } else { 1 }
    }
  })
}

test "whatever fails, a further citation and its involvement are saved together" {
  with_server(() => {
    (article, origin) = (new_source([new_source()]), new_source())
    id = claim_backed_by([article, new_source()])
    reply = simulate(() => record_citation(article, origin, "ed"))

    is_cited = show_source(article).int_at("cites.size") == 2
    if reply.end is :status(200) { expect is_cited }
    expect give_verdict(id).status() == if is_cited { 403 } else { 201 }
  })
}

test "whatever fails, a strike, its reopening and its involvement are saved together" {
  with_server(() => {
    slip = Slip()
    expect give_verdict(slip.claim_id).status() == 201
    reply = simulate(() => slip.strike("eve"))

    is_struck = slip.is_struck()
    if reply.end is :status(200) { expect is_struck }
    expect is_published(slip.claim_id) == not is_struck
    expect give_verdict(slip.claim_id, name: "eve").text_at("error")
      == if is_struck { "involved" } else { "already_published" }
  })
}

test "whatever fails, an address is found just if it's listed" {
  with_server(() => {
    (source, link) = (new_source(), "https://city.example/a")
    reply = simulate(() => add_address(source, link))

    is_listed = show_source(source).int_at("other_urls.size") == 1
    if reply.end is :status(200) { expect is_listed }
    expect sources_at(link).has(source) == is_listed
  })
}
