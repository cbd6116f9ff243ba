import server/scenarios
import ./desk { staff }
import ./main { with_server }

test "one page has one spelling" {
  expect normalize("HTTPS://News.Example.#top") == "https://news.example/"
  expect normalize("https://news.example/A?id=1") == "https://news.example/A?id=1"
  expect normalize(each("", "news.example/a", "javascript:alert(1)", "https:///a")) is none
}

test "a source needs no URL, and can be read back" with scenarios {
  with_server(() => {
    _ = staff("cy").post("/sources", `{"title":"A witness"}`)
    id = staff("cy").post("/sources", `{"title":"Another witness"}`).text_at("id")
    expect staff("ed").get("/sources/{id}").text_at("title") == "Another witness"
    expect staff("ed").get("/sources").int_at("items.size") == 2
    expect staff("ed").get("/sources/unknown").status() == 404
  })
}

test "a page is registered once, and can be found by its URL" with scenarios {
  with_server(() => {
    cy = staff("cy")
    id = cy.post("/sources", `{"title":"Release","url":"https://city.example/a"}`).text_at("id")
    again = cy.post("/sources", `{"title":"Again","url":"https://CITY.example/a#end"}`)
    expect again.status() == 409 and again.text_at("error") == "duplicate_source"
    expect cy.post("/sources", `{"title":"Bad","url":"city.example"}`).status() == 400

    expect cy.get("/sources?url=https://City.example/a").text_at("items.0.id") == id
    expect cy.get("/sources?url=https://city.example/b").int_at("items.size") == 0
  })
}
