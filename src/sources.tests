import server/scenarios { anonymous, kill, start, wait }
import ./desk {
  add_address, claim_backed_by, expect_refusal, expect_reopened, give_verdict, history_of, ids_in,
  new_source, published_on, record_citation, record_retraction, register_url, show_claim,
  show_source, sources_at, staff, strike_citation, with_server,
}

test "a source needs no URL, and can be read back" with scenarios {
  with_server(() => {
    _ = staff("cy").post("/sources", `{"title":"A witness"}`)
    id = staff("cy").post("/sources", `{"title":"Another witness"}`).text_at("id")
    expect staff("ed").get("/sources/{id}").text_at("title") == "Another witness"
    expect staff("ed").get("/sources").int_at("items.size") == 2
    expect staff("ed").get("/sources/unknown").status() == 404
  })
}

test "a page is registered once, and can be found by its URL" with scenarios {
  with_server(() => {
    cy = staff("cy")
    id = cy.post("/sources", `{"title":"Release","url":"https://city.example/a"}`).text_at("id")
    expect_refusal(
      cy.post("/sources", `{"title":"Again","url":"https://CITY.example/a#end"}`),
      409,
      "duplicate_source",
    )
    expect cy.post("/sources", `{"title":"Bad","url":"city.example"}`).status() == 400

    expect cy.get("/sources?url=https://City.example/a").text_at("items.0.id") == id
    expect cy.get("/sources?url=https://city.example/b").int_at("items.size") == 0
  })
}

test "a page can't be made two sources by naming its default port" with scenarios {
  with_server(() => {
    expect register_url("https://city.example/a").status() == 201
    expect register_url("https://city.example:443/a").status() == 409
  })
}

fn expect_duplicate(address: Str) {
  expect_refusal(register_url(address), 409, "duplicate_source")
}

test "a page is one source however it's linked to, and keeps its own link" with scenarios {
  with_server(() => {
    link = "http://www.city.example/bridge/?utm_source=mail"
    id = register_url(link).text_at("id")
    if each(false, true) { expect record_retraction(id).status() == 200 }
    expect show_source(id).text_at("url") == link

    for other in [
      link,
      "https://city.example/bridge",
      "https://city.example/bridge?",
      "https://city.example:443/bridge?fbclid=1&gclid=2",
    ] {
      expect_duplicate(other)
      expect sources_at(other) == [id]
    }
  })
}

test "a link's other parameters, its path's case, its host and its port tell pages apart"
    with scenarios {
  with_server(() => {
    expect register_url("https://city.example/n?id=1&p=2").status() == 201
    expect_duplicate("https://city.example/n?id=1&utm_medium=x&p=2")
    for other in [
      "https://city.example/n?p=2&id=1",
      "https://city.example/N?id=1&p=2",
      "https://city.example/n?id=1&p=2&utm=x",
      "https://city.example/n?id=utm_source",
      "https://www2.city.example/n?id=1&p=2",
      "https://city.example:8443/n?id=1&p=2",
    ] {
      expect register_url(other).status() == 201
    }
  })
}

type Tracker = fbclid | gclid | utm_source | utm_id
data Tracking { tracker: Tracker, place: u8, has_value: Bool }

// The ways in which two links to one page may differ.
data Link {
  is_secure: Bool,
  has_www: Bool,
  has_slash: Bool,
  has_mark: Bool,
  tracking: List<Tracking>,
} where tracking.size <= 4

fn Link.to(self, site: Str, path: Str, query: Str) -> Text {
  var parameters = query.split('&').filter(given => not given.is_empty()).map(given => copy given)
  for Tracking { tracker, place, has_value } in @tracking {
    parameter = if has_value { "{tracker.name}=a=/" } else { "{tracker.name}" }
    parameters.insert(place % (parameters.size + 1), parameter)
  }

  var link: Text = if @is_secure { "https://" } else { "http://" }
  if @has_www { link.add("www.") }
  link.add(site + path)
  if @has_slash { link.add("/") }
  if @has_mark or not parameters.is_empty() { link.add("?{parameters.join("&")}") }
  link
}

// Each is a site, a path and a query. They're all other pages, though many only just.
const pages: List<(Text, Text, Text)> = [
  ("city.example", "", ""),
  ("city.example", "/n", ""),
  ("city.example", "/N", ""),
  ("city.example", "/n&gclid=1", ""),
  ("city.example", "/n", "id=1&p=2"),
  ("city.example", "/n", "p=2&id=1"),
  ("city.example", "/n", "id=1&p=2/"),
  ("city.example", "/n", "id=utm_source"),
  ("city.example", "/n", "utm=x"),
  ("city.example", "/n", "xutm_id=x"),
  ("city.example", "/n", "UTM_id=x"),
  ("city.example", "/n", "GCLID=1"),
  ("city.example", "/n", "fbclid2=1"),
  ("city.example:8443", "/n", ""),
  ("www2.city.example", "/n", ""),
  ("wwwcity.example", "/n", ""),
  ("city.www.example", "/n", ""),
]

test "any two links to a page are one source, and two pages never are" (one: Link, other: Link)
    with scenarios {
  with_server(() => {
    for (site, path, query) in pages {
      first = register_url(one.to(site, path, query))
      expect first.status() == 201
      expect_duplicate(other.to(site, path, query))
      expect sources_at(other.to(site, path, query)) == [first.text_at("id")]
    }
  })
}

test "a URL can be given as a browser shows it" with scenarios {
  with_server(() => {
    reply = register_url("https://news.example/Köln heute")
    expect reply.status() == 201
    expect reply.text_at("url") == "https://news.example/K%C3%B6ln%20heute"
    expect register_url("https://news.example/K%c3%b6ln%20heute").status() == 409
  })
}

test "a URL has at most 4,000 bytes as it's saved" with scenarios {
  with_server(() => {
    expect register_url("https://city.example/?".pad_end(4_000, 'a')).status() == 201
    expect register_url("https://city.example/?".pad_end(4_000, '%')).status() == 400
  })
}

fn origins_of(source: Str) -> Text { show_source(source).json_at("origins") }

test "articles are traced back to their press release" with scenarios {
  with_server(() => {
    release = new_source()
    wire = new_source([release])
    (article, blog) = (new_source([wire]), new_source())
    expect origins_of(article) == json.encode([release])
    expect origins_of(blog) == json.encode([blog])

    // The blog's source comes to light later, and is recorded twice.
    for _ in 0..2 {
      expect record_citation(blog, article).int_at("cites.size") == 1
    }

    expect origins_of(blog) == json.encode([release])
  })
}

test "a circle of citations is recorded, and has no origin" with scenarios {
  with_server(() => {
    first = new_source()
    expect record_citation(first, new_source([first])).status() == 200
    expect origins_of(first) == "[]"
    expect show_source(first).json_at("stands") == "false"
  })
}

test "a citation is between two sources that exist" with scenarios {
  with_server(() => {
    source = new_source()
    expect_refusal(record_citation(source, source), 400, "cites_itself")
    expect_refusal(record_citation(source, "unknown"), 400, "unknown_source")
    expect record_citation("unknown", source).status() == 404
    expect staff("cy").post("/sources", `{"title":"a","cites":["unknown"]}`).status() == 400
  })
}

test "a source cites at most 200 others" with scenarios {
  with_server(() => {
    survey = new_source(List.filled_by(200, _ => new_source()))
    expect_refusal(record_citation(survey, new_source()), 409, "too_many_citations")
  })
}

fn stands(source: Str) -> Bool { show_source(source).json_at("stands") == "true" }

test "a retraction discounts what relied solely on the source" with scenarios {
  with_server(() => {
    (release, witness) = (new_source(), new_source())
    repeat = new_source([new_source([release])])
    corroborated = new_source([release, witness])

    expect record_retraction(release).text_at("retraction.retracted_by") == "eve"
    expect not stands(release) and not stands(repeat) and not stands(new_source([release]))
    expect stands(witness) and stands(corroborated)
  })
}

test "only an editor retracts a source, and only once" with scenarios {
  with_server(() => {
    source = new_source()
    expect staff("cy").post("/sources/{source}/retraction", `{"reason":"No"}`).status() == 403
    expect record_retraction(source).status() == 200
    expect_refusal(record_retraction(source), 409, "already_retracted")
    expect record_retraction("unknown").status() == 404
  })
}

test "each citation shows who recorded it" with scenarios {
  with_server(() => {
    (release, witness) = (new_source(), new_source())
    article = new_source([release])
    expect record_citation(article, witness, "cleo").status() == 200

    shown = show_source(article)
    for at, (source, name) in [(release, "cy"), (witness, "cleo")] {
      expect shown.text_at("cites.{at}.source") == source
      expect shown.text_at("cites.{at}.recorded_by") == name
    }
  })
}

test "a retracted source keeps its details, and its page" with scenarios {
  with_server(() => {
    added =
      staff("cy").post("/sources", `{"title":"Press release","url":"https://city.example/tunnel"}`)
    id = added.text_at("id")
    expect staff("ed").post("/sources/{id}/retraction", `{"reason":"Withdrawn"}`).status() == 200

    shown = show_source(id)
    for field in ["title", "url", "added_by", "added_at"] {
      expect shown.text_at(field) == added.text_at(field)
    }

    expect_duplicate("https://city.example/tunnel")
  })
}

test "added addresses are listed oldest first, outlast a restart, and find their source"
    with scenarios {
  with_server(() => {
    registered = register_url("https://city.example/bridge")
    a = registered.text_at("id")
    expect registered.json_at("other_urls") == "[]"
    wait(1h)
    expect add_address(a, "HTTPS://Archive.example:443/2026/bridge#top", "di").status() == 200
    reply = add_address(a, "https://m.city.example/bridge")
    expect reply.status() == 200
    kill()
    start([])

    shown = show_source(a)
    expect shown.text_at("url") == "https://city.example/bridge"
    expect shown.int_at("other_urls.size") == 2
    for at, (link, name) in [
      ("https://archive.example/2026/bridge", "di"),
      ("https://m.city.example/bridge", "cy"),
    ] {
      expect shown.text_at("other_urls.{at}.url") == link
      expect shown.text_at("other_urls.{at}.added_by") == name
      expect shown.text_at("other_urls.{at}.added_at").starts_with("2027-03-01T10:00")
      expect sources_at(link) == [a]
    }

    expect sources_at("https://city.example/bridge") == [a]
    expect sources_at("http://www.archive.example/2026/bridge/?utm_source=x") == [a]
    expect sources_at("https://archive.example/2026/Bridge") == []
    expect staff("cy").get("/sources").json_at("items.0") == reply.body
  })
}

test "adding a page that the source already has changes nothing" with scenarios {
  with_server(() => {
    b = register_url("https://paper.example/a").text_at("id")
    first = add_address(b, "https://paper.example/b", "di")
    expect first.int_at("other_urls.size") == 1 and first.text_at("other_urls.0.added_by") == "di"
    wait(1h)
    for link in ["http://www.paper.example/a/", "https://paper.example/b?fbclid=1"] {
      again = add_address(b, link)
      expect again.status() == 200 and again.body == first.body
    }

    expect show_source(b).json_at("other_urls") == first.json_at("other_urls")
  })
}

test "a retracted source with no URL can be given an address, and stays as it was" with scenarios {
  with_server(() => {
    d = new_source()
    retraction = record_retraction(d, "flo").json_at("retraction")
    expect add_address(d, "https://radio.example/transcript", "di").status() == 200
    expect sources_at("https://radio.example/transcript") == [d]

    shown = show_source(d)
    expect shown.json_at("url") == "null" and shown.json_at("stands") == "false"
    expect shown.json_at("retraction") == retraction
  })
}

test "an address has to be well formed, for a source that exists, and from the staff"
    with scenarios {
  with_server(() => {
    (source, link) = (new_source(), "https://files.example/x")
    for id in [source, "unknown"] {
      for bad in ["ftp://files.example/x", "", "{link}?".pad_end(4_000, '%')] {
        expect add_address(id, bad).status() == 400
      }

      for body in [`{}`, `{"url":null}`] {
        expect staff("cy").post("/sources/{id}/urls", body).status() == 400
      }
    }

    expect add_address("unknown", link).status() == 404
    body = json.object().put("url", link).finish()
    expect anonymous().post("/sources/{source}/urls", body).status() == 401
    expect sources_at(link) == [] and show_source(source).json_at("other_urls") == "[]"
  })
}

test "a source has at most 20 added addresses, and a repeat is still accepted" with scenarios {
  with_server(() => {
    e = register_url("https://wire.example/0").text_at("id")
    for number in 1..=20 {
      expect add_address(e, "https://wire.example/{number}").status() == 200
    }

    // The limit comes before the refusal of another source's page.
    expect register_url("https://wire.example/taken").status() == 201
    for link in ["https://wire.example/21", "https://wire.example/taken"] {
      expect_refusal(add_address(e, link), 409, "too_many_urls")
    }

    expect sources_at("https://wire.example/21") == []
    for number in [7, 0] {
      expect add_address(e, "https://wire.example/{number}").status() == 200
    }

    expect show_source(e).int_at("other_urls.size") == 20
  })
}

test "an address involves nobody, and changes no verdict or history" with scenarios {
  with_server(() => {
    (w, x) = (new_source(), new_source())
    c = claim_backed_by([w, x])
    expect add_address(w, "https://w.example/1", "ed").status() == 200
    expect give_verdict(c).status() == 201
    before = show_claim(c)
    expect add_address(x, "https://x.example/1", "ed").status() == 200

    shown = show_claim(c)
    expect shown.body == before.body and shown.text_at("status") == "published"
    expect shown.json_at("verdict.sources") == json.encode([w, x])
    expect history_of(c).int_at("items.size") == 1
  })
}

test "a source keeps its addresses through a citation, a strike and a retraction" with scenarios {
  with_server(() => {
    (article, release) = (new_source(), new_source())
    added = add_address(article, "https://paper.example/a", "di").json_at("other_urls")
    expect record_citation(article, release).json_at("other_urls") == added
    expect strike_citation(article, release).json_at("other_urls") == added
    expect record_retraction(article).json_at("other_urls") == added
    expect sources_at("https://paper.example/a") == [article]
  })
}

test "a page that one source has, either way, is never given to another" (one: Link, other: Link)
    with scenarios {
  with_server(() => {
    owner = register_url(one.to("city.example", "/own", "")).text_at("id")
    expect add_address(owner, one.to("city.example", "/added", "")).status() == 200
    if each(false, true) { expect record_retraction(owner).status() == 200 }

    rival = new_source()
    for path in ["/own", "/added"] {
      link = other.to("city.example", path, "")
      expect_duplicate(link)
      expect_refusal(add_address(rival, link), 409, "duplicate_source")
      expect add_address(owner, link).int_at("other_urls.size") == 1
      expect sources_at(link) == [owner]
    }

    expect show_source(rival).json_at("other_urls") == "[]"
  })
}

test "a link to a story keeps its fragment, and other fragments still go" with scenarios {
  with_server(() => {
    ids = ["/#/story/1", "/#/story/2", "/#!/story/2", "/"].map(rest => {
      reply = register_url("https://a.example{rest}")
      expect reply.status() == 201 and reply.text_at("url") == "https://a.example{rest}"
      reply.text_at("id")
    })

    respelled = "http://www.a.example?utm_source=x#/story/1"
    expect_duplicate(respelled)
    kill()
    start([])
    expect sources_at(respelled) == [ids[0]]

    for front_page in ["https://a.example/#top", "https://a.example/#/", "https://a.example/#!/"] {
      expect_duplicate(front_page)
      expect sources_at(front_page) == [ids[3]]
    }

    for other in ["https://a.example/#/Story/1", "https://a.example/#/story/1/"] {
      expect register_url(other).status() == 201
    }
  })
}

test "an added address keeps its story's fragment, escaped as a path is" with scenarios {
  with_server(() => {
    s = register_url("https://b.example/app").text_at("id")
    added = add_address(s, "https://b.example/app#/café 1")
    expect added.status() == 200 and added.int_at("other_urls.size") == 1
    expect added.text_at("other_urls.0.url") == "https://b.example/app#/caf%C3%A9%201"

    respelled = "https://b.example/app#/caf%c3%a9%201"
    again = add_address(s, respelled)
    expect again.status() == 200 and again.body == added.body
    expect_refusal(add_address(new_source(), respelled), 409, "duplicate_source")
  })
}

test "a search for an empty URL is refused, and a list with no URL has every source"
    with scenarios {
  with_server(() => {
    ids = [register_url("https://city.example/a").text_at("id"), new_source()]
    for query in ["url=", "url=&limit=1", "url", "url=%20"] {
      expect staff("cy").get("/sources?{query}").status() == 400
    }

    listed = staff("cy").get("/sources")
    expect listed.int_at("items.size") == 2
    expect [listed.text_at("items.0.id"), listed.text_at("items.1.id")] == ids
  })
}

test "sources are listed 50 at a time, unless the limit says otherwise" with scenarios {
  with_server(() => {
    (cy, ids) = (staff("cy"), List.filled_by(51, _ => new_source()))
    first = cy.get("/sources")
    last = cy.get("/sources?from={first.text_at("next")}")
    expect ids_in(first) == ids[..50]
    expect ids_in(last) == ids[50..] and last.json_at("next") == "null"

    expect ids_in(cy.get("/sources?from=zzz")) == ids[..50]
    expect ids_in(cy.get("/sources?limit=200")) == ids
    for limit in [0, 201] { expect cy.get("/sources?limit={limit}").status() == 400 }
  })
}

test "escaped punctuation makes another page, until one source cites the other" with scenarios {
  with_server(() => {
    ids = ["https://en.example/Bridge_(city)", "https://en.example/Bridge_%28city%29"].map(sent => {
      reply = register_url(sent)
      expect reply.status() == 201 and reply.text_at("url") == sent
      reply.text_at("id")
    })

    id = published_on(ids)
    expect_reopened(record_citation(ids[1], ids[0]), [id])
    expect show_claim(id).int_at("support_for.count") == 1
  })
}
