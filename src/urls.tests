test "one page has one spelling" {
  expect normalize("HTTPS://News.Example.#top") == "https://news.example/"
  expect normalize("https://news.example/A?id=1") == "https://news.example/A?id=1"
  expect normalize(each("", "news.example/a", "javascript:alert(1)", "https:///a")) is none
}

// The ways to write one URL that HTTP treats as the same (RFC 9110, 4.2.3 and 4.2.4).
type Letter = plain | lower_escape | upper_escape

data Spelling {
  is_shouted: Bool,
  has_user: Bool,
  has_port: Bool,
  has_dot: Bool,
  has_detour: Bool,
  letter: Letter,
  has_fragment: Bool,
}

data Page { is_secure: Bool, other_port: Bool, folder: u8, search: u8 }

fn is_unreserved_byte(byte: u8) -> Bool { byte.is_letter() or byte.is_digit() or "-._~".has(byte) }

fn Spelling.of_byte(self, byte: u8) -> Text {
  if @letter is :plain and is_unreserved_byte(byte) { return "{Char(byte)}" }
  digits = Int(byte).hex(2)
  if @letter is :upper_escape { "%{digits.upper_ascii()}" } else { "%{digits.lower_ascii()}" }
}

fn only_if(is_wanted: Bool, text: Str) -> Str {
  if is_wanted { text } else { "" }
}

fn Spelling.of_page(self, page: Page) -> Text {
  (scheme, usual_port) = if page.is_secure { ("https", ":443") } else { ("http", ":80") }
  port = if page.other_port { ":8080" } else { only_if(@has_port, usual_port) }
  site = "{scheme}://{only_if(@has_user, "ann:pw@")}city.example{port}"
  detours = only_if(@has_dot, "/{@of_byte('.')}") + only_if(@has_detour, "/up/.{@of_byte('.')}")
  rest = "/a{@of_byte(page.folder)}/b?q={@of_byte(page.search)}{only_if(@has_fragment, "#top")}"
  (if @is_shouted { site.upper_ascii() } else { site }) + detours + rest
}

test "every spelling of a page is one URL" (page: Page, one: Spelling, other: Spelling) {
  expect normalize(one.of_page(page)) is not none
  expect normalize(one.of_page(page)) == normalize(other.of_page(page))
}

test "two pages are never one URL" (page: Page, other: Page, spelling: Spelling) {
  for near in [
    Page { ..page, is_secure: other.is_secure },
    Page { ..page, other_port: other.other_port },
    Page { ..page, folder: other.folder },
    Page { ..page, search: other.search },
  ] {
    expect (normalize(spelling.of_page(page)) == normalize(spelling.of_page(near)))
      == (page == near)
  }
}

// The index normalizes a saved URL again, and has to get the key that a lookup does.
test "a URL that's been normalized stays as it is" (pieces: List<u8>) {
  odd = ["%", "%2e", "%25", "%36", "1", "f", ".", "/", "?", "#", "|"]
  tail = pieces.map(at => odd[at % odd.size]).join("")
  if normalize("https://city.example/{tail}") is some(once) {
    expect normalize(once) == once and page_of(once) is not none
  }
}

test "URLs that differ only by their scheme are one page, whatever their port" {
  port = each("", ":80", ":443", ":8443")
  expect page_of("http://city.example{port}/a") == page_of("https://city.example{port}/a")
}

test "just one www. and one final slash are ignored" {
  other =
    each("https://www.www.city.example/a", "https://city.example/a//", "https://city.example/a%2F")
  expect page_of(other) != page_of("https://city.example/a")
}

test "escapes and a host's case don't hide what's ignored" {
  expect page_of("https://WWW.city.example./a/b/..?%75tm%5FId=1#top")
    == page_of("https://city.example/a")
}

test "any host that's accepted has a page" {
  host = each("www", "www.", "www..a", "[::1]", "[::1]:443", "10.0.0.1:0", "a:")
  expect normalize("http://{host}") is some(link) and page_of(link) is not none
}

// What a fragment may be made of, as it's typed and as it should be saved.
const fragment_pieces: List<(Text, Text)> = [
  ("/", "/"),
  ("!", "!"),
  ("a", "a"),
  ("A", "A"),
  ("%61", "a"),
  ("%2f", "%2F"),
  ("%21", "%21"),
  ("é", "%C3%A9"),
  ("%c3%a9", "%C3%A9"),
  (" x", "%20x"),
  ("%z", "%25z"),
  ("#", "%23"),
  ("/..", "/.."),
  ("?", "?"),
  ("&utm_id=1", "&utm_id=1"),
]

type Piece = Int where 0 <= it < 15
data Fragment { pieces: List<Piece> } where pieces.size <= 4

fn Fragment.typed(self) -> Text { "#" + @pieces.map(at => copy fragment_pieces[at].0).join("") }

// It's empty unless the fragment names a story.
fn Fragment.saved(self) -> Text {
  text = @pieces.map(at => copy fragment_pieces[at].1).join("")
  has_mark = text.starts_with("/") or text.starts_with("!")
  if has_mark and @pieces.any(at => at > 1) { "#{text}" } else { "" }
}

test "a saved link leads to the story that was given, and only one story is one page" (
  page: Page,
  spelling: Spelling,
  fragment: Fragment,
  more: Piece,
) {
  link = Spelling { ..spelling, has_fragment: false }.of_page(page)
  story = Fragment { pieces: each([0], [1], []) + fragment.pieces.first_items(2) }
  expect normalize(link + story.typed()) == normalize(link).map(saved => saved + story.saved())

  // The first two only just differ from it, if at all.
  for pieces in [story.pieces + [more], story.pieces.first_items(2) + [more], fragment.pieces] {
    other = Fragment { pieces }
    expect (page_of(link + story.typed()) == page_of("{link}&gclid=1{other.typed()}"))
      == (story.saved() == other.saved())
  }
}
