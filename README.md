# Independent Source Verdict Desk

An HTTP service for a newsroom's fact-checking desk. Checkers gather evidence and record where each
source got its information. An editor who had no part in a claim publishes a verdict once enough
independent sources back it, and a retraction reopens the verdicts that it leaves short.
A mistaken piece of evidence or citation can be struck out, on the record.

## Running it
List the staff in a file, each with a role (0 checker, 1 editor, 2 chief) and a token. A role
includes those below it. A token can also be given as `sha256:` and its hash in hex.

```sh
CY=$(openssl rand -hex 16) ED=$(openssl rand -hex 16)
printf 'cy 0 %s\ned 1 %s\n' "$CY" "$ED" > staff.txt
stet build
tmp/main &
```

The settings are `STAFF` (staff.txt), `DATA` (the folder data), `HOST` (127.0.0.1), `PORT` (8080) and
`TIME_LIMIT` (5m, and from 1s to 40m). Once it's listening:

```sh
post() { curl -s "127.0.0.1:8080$2" -H "Authorization: Bearer $1" --json "$3"; echo; }
new() { post "$CY" "$@" | cut -d '"' -f 4; }  # prints the new thing's id
attach() { new "/claims/$claim/evidence" "{\"source\": \"$1\", \"stance\": \"for\"}"; }

claim=$(new /claims '{"text": "The bridge is closed"}')
release=$(new /sources '{"title": "Press release", "url": "https://city.example/bridge"}')
attach "$(new /sources "{\"title\": \"Morning paper\", \"cites\": [\"$release\"]}")"
attach "$(new /sources "{\"title\": \"Evening paper\", \"cites\": [\"$release\"]}")"
post "$ED" "/claims/$claim/verdicts" '{"is_true": true}'  # refused: the papers count once

attach "$(new /sources '{"title": "Interview with the engineer"}')"
post "$ED" "/claims/$claim/verdicts" '{"is_true": true}'  # published
post "$ED" "/sources/$release/retraction" '{"reason": "The city withdrew it"}'  # reopens it
curl -s "127.0.0.1:8080/claims/$claim/history" -H "Authorization: Bearer $CY"
```

## Routes
| Route | Who | Body, or what it shows |
|-|-|-|
| `POST /claims` | checker | `text` |
| `GET /claims` | checker | Takes `?status=` `open`, `published` or `reopened` |
| `GET /claims/:id` | checker | Its status, its verdict, and the independent sources on each side |
| `POST /claims/:id/evidence` | checker | `source`, `stance` (`for` or `against`), optional `note` |
| `GET /claims/:id/evidence` | checker | |
| `POST /claims/:id/evidence/:piece/strike` | whoever added it, or an editor | `reason` |
| `POST /claims/:id/verdicts` | editor | `is_true` |
| `GET /claims/:id/history` | checker | Each verdict and reopening, with who, when and why |
| `POST /sources` | checker | `title`, optional `url`, optional `cites` (a list of source ids) |
| `GET /sources` | checker | Takes `?url=`, a source's own or an added one, in any of the page's spellings (see NOTES.md) |
| `GET /sources/:id` | checker | Whether it `stands`, and the `origins` that it traces back to |
| `POST /sources/:id/urls` | checker | `url`, another address for the source |
| `POST /sources/:id/citations` | checker | `source`, where it got its information |
| `POST /sources/:id/citations/:cited/strike` | whoever recorded it, or an editor | `reason` |
| `POST /sources/:id/retraction` | editor | `reason` |
| `GET /policy`, `PUT /policy` | checker, chief | `minimum_sources`, which starts at 2 |
| `GET /healthz` | anyone | |

A citation, a strike or a retraction answers with its `reopened_claims`.
A list is `{"items": […], "next": …}`,
oldest first, and takes `?limit=` (up to 200) and `?from=` with the last page's `next`. An error is
`{"error": "too_little_support", "message": "…"}`. To retry a write safely, send an `Idempotency-Key`.

An editor can't publish on a claim that they submitted or added evidence to. A *further* citation, which
is a new one for a source that already cites something, counts as adding evidence to each claim whose
evidence then has that source or anything downstream of it.

## Other addresses
Every source shows its `other_urls`, oldest first, each with `url`, `added_by` and `added_at`. It may
have 20, and a 21st gets 409 `too_many_urls`. An address can't be changed or removed. It isn't evidence,
so adding one changes no verdict and involves nobody.

Adding a page that the source already has changes nothing. A page is only registered once, so one that
another source has, either way, gets 409 `duplicate_source`, as an added address or as a new source.

A link keeps a fragment that names a story, such as `#/story/1` or `#!/story/1`, and each of those is its
own page. Characters that can't be seen are dropped from a URL's ends, and a text that has nothing else
gets 400. NOTES.md has the exact rules.

## Strikes
`:piece` is a piece's id, and `:cited` is the cited source's. Every piece and citation shows `struck`,
which is null, or has `reason`, `struck_by` and `struck_at`. What's struck stays listed in its place,
but is ignored in all counting, and in every limit but one: a source lists at most 300 citations, struck
ones included, and a new one past that gets 409 `too_many_citations`. A strike is final, though the same
thing can be added again.

A strike reopens the verdicts that it leaves short, with the cause `evidence_struck` or
`citation_struck`. It counts as adding evidence to the piece's claim, or to each claim that a further
citation for the citing source would reach. So it gets 403 `own_verdict` if the striker's verdict is
out on one of those.

Older data opens with nothing struck and no added addresses. An older build refuses data that this one
has saved, so take a backup first if you may go back.

## How sources are counted
- A source that cites nothing is an *original*. A source *stands* if a chain of citations leads from
  it to an original with no retraction on the way. So one with two origins survives losing one, and
  sources that only cite each other in a circle count for nothing.
- A side's support is the largest group of its standing sources in which no two have anything
  upstream in common, even something retracted. So two separate reports and a round-up of both are 2.
- If many sources have several overlapping origins, the search for that group may stop early, once it
  has found at least four. The claim then shows `"exact": false`, and its count may be too low, but
  never too high. A verdict is then refused unless a large enough group was found. Before a published
  one is reopened, there's a second search, which starts from the sources that it has left.

## Known limits
- An address that's added to the wrong source keeps its page there.
- Escaped punctuation, such as `%28` for `(`, and a stray `&` make another page. Recording that one
  cites the other makes them count once.
- A `from` that isn't that list's `next` gives its first page.
- `/healthz` says that the server is up, and not that it can save.
- "Size", below, has the limits on one change.

## What's proved, and what isn't
The proofs take the store's library on trust. They end at the rows and the counts, so the JSON that's
sent is only tested. src/rows.stet defines "stands" and "independent" from the stored rows alone.
They start from an empty store, so they don't cover opening data that an older build saved.

Proved about every route:
- Every published verdict's sources are from its own side of its claim's unstruck evidence. They all
  stand, and no two share anything upstream. So no retraction, citation or strike misses a verdict.
- No verdict is published in the name of an editor who submitted the claim, or added or struck any of
  its evidence. While an editor's verdict is out, they can't add or strike evidence on that claim.
- Whoever records a further citation, or strikes any citation, can never again publish on a claim that
  it reaches. Nor can they record or strike it while their own verdict is out on such a claim.
- Each verdict and each reopening is added to the claim's history, which is never rewritten.
- Claims and evidence name who added them. No claim, piece, citation or retraction is erased or
  changed, except that a piece or a citation can be struck once. They only name sources that exist.
- A strike is by whoever made the entry or by an editor, has their name and the time, and never changes.
- A citation names whoever recorded it. A source's title and URL, and who added it and when, never change.
- An added address has the name of whoever added it and the time, and is never changed or removed.
- No new claim, title, note or reason is made only of unseen characters. Which characters those are is
  only tested.

Proved about the counting, for any stored sources, with circles and chains of any length:
- Struck pieces and struck citations are left out of everything in this list.
- Whether a source stands is as described above. A retracted source never stands, and nor does one
  whose cited sources have all fallen.
- A source's origins are all the originals that it traces back to, retracted or not.
- The sources that are counted for a side are in its evidence, stand, and share nothing upstream.
- When the count says that it's exact, no larger group exists. A count under 4 is always exact.
- A verdict whose minimum is 4 or less is never reopened while its side's evidence has enough.
- Under a higher minimum, a verdict is never reopened while its own standing sources are enough, and
  still independent. Its other evidence is fully tried unless the search stops early. If it does,
  **a verdict that needs 5 or more can be reopened though it has enough.**
- Rechecking a claim's verdict after one of its pieces is struck changes no other claim's verdict.

Proved about the limit on evidence:
- Adding a piece to one side never makes the other side full, and the limit only refuses a piece whose
  own side is full. That a side is full at just 500 unstruck pieces is only tested.

Proved about searching by URL:
- The lookup behind a search finds every source that has the page, as its own or an added address, and
  no others. Which URLs are one page, and that `GET /sources?url=` uses that lookup, are only tested.

Checked on every change, which isn't saved if a check fails:
- Only an editor publishes or retracts, and in their own name. A verdict is published under the
  desk's minimum, which only a chief sets, and always has at least that many sources.
- No source gets a page that another has, at registration or as an added address. Sources that an older
  build saved for one page still share it, and count apart until one cites the other.
- A verdict is only reopened if a recount finds it short. That's the same search, so it can stop early
  in the same way.
- Each verdict that the change reaches has its support. It's proved that this overlooks no verdict
  that the change could have left short. Rows that it doesn't reach aren't read again.

Only tested:
- That valid requests are accepted, sign-in, and the replies, including `reopened_claims`.
- That a strike takes the entry that was asked for and saves its reason, the order of its refusals, and
  that a struck citation uses none of the 200 and can be recorded again.
- The limits of 20 addresses and 300 citations, and that a source saved with over 300 can be retracted.
- That the address that's saved is the one that was sent, that a repeat changes nothing, and that adding
  one changes no verdict or history.
- That a saved link keeps its story's fragment and loses what's unseen at its ends, that a search by an
  empty URL is refused, and that older data with unseen texts still opens.
- That nobody else becomes involved in a claim, as by an address, or a first or a repeated citation.
- What a reopening says in the history, and that the history has no entry for what didn't happen.
- That the search doesn't stop early on sources with one origin each or on small claims, and what the
  second search recovers when it does.
- That heavy requests finish, and that a change past the limit on time saves nothing. The scripts in
  test/ try those on the built server. How long other writes wait, under "Size", was measured by hand.

The tests compare the server with a plain model, break each rule on purpose, and include races,
crashes and disk faults. slow/widely_used.stet takes minutes, so `stet test` leaves it out. To run it:

```sh
stet build && stet build slow/widely_used.stet -o tmp/slow
top=$PWD; (cd "$(mktemp -d)" && PROGRAM=$top/tmp/main PORT=8091 URL=http://127.0.0.1:8091 "$top/tmp/slow")
```

## Size
A retraction, a citation or a strike is saved together with its reopenings. Reads go on while it runs.
Other writes wait, but the store only holds them back for so long, counted from when the change is sent:

| `TIME_LIMIT` | A change is saved, and other writes wait, if it ends within |
|-|-|
| 1s to 10s | `TIME_LIMIT` |
| 10s to 130s | 10 s |
| 130s to 4m | `TIME_LIMIT` less 2 minutes |
| 4m to 40m, as by default | 2 minutes |

Past that, **another write may go first, even a verdict on the source that's being retracted.** The long
change then gets 503, as does one that runs past `TIME_LIMIT`, and none of it is saved. If that happens:
1. Send it again, under a `TIME_LIMIT` of 4m or more. It reopens any short verdict that went first.
2. If it needs over 2 minutes, restart the server with a `TIME_LIMIT` that's long enough and just the
   sender in the staff file. That isn't sure to work, since the store's own upkeep can go first too.
3. If it's still refused, have it reach fewer verdicts. Strike the evidence that draws on the source,
   one claim at a time, and then send it again. Those strikes are final, and involve whoever makes them.

A change may save any amount, but a request may only use 4 GiB of memory. That's enough for a retraction
under 30,000 verdicts that each rest on 500 sources, but not 42,000. Past it, the change gets 413
`over_memory` and nothing is saved. No setting raises that, so have it reach fewer verdicts, as above.

The data is kept in memory. Once three quarters of the server's limit is in use, a write that adds data
gets 507, and **so can a retraction.** Nothing is saved, so the source stands and its verdicts stay
published. Restart the server with a higher `STET_MEMORY`, such as `STET_MEMORY=8G`, and send the
retraction again. If that isn't set, the limit is the container's or the machine's memory, so add to that.

The work grows with the number of verdicts reached, times the citations upstream of each one's evidence.
A claim's sources are traced together, though a long circle of citations may be gone round for each. These
are the times of some retractions:

| It reached | Time |
|-|-|
| 100,000 verdicts on originals | 2 s |
| 1,000 verdicts on 5,000 papers that each cite 20 others | 2 s |
| 30 verdicts that each have 200 sources with 200,000 citations upstream | 0.5 s |
| 60 verdicts that each have 500 sources with 10,000 others upstream | 0.3 s |
| 4,300 verdicts that each rest on 500 originals | 3.5 s |
| 13,000 such verdicts under a minimum of 500, which were all reopened | 115 s |

A further citation that reached 100,000 claims took 3 s, or 5 s when it reopened them all. A strike
that reopened 33,000 took 1 s.

A source is saved and shown with all of its struck citations, so those add to each change to it. With
300 of them, each with the longest reason, and 20 of the longest addresses, that takes under 0.1 s.
