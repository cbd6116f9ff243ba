# Independent Source Verdict Desk

This HTTP service runs a newsroom's fact-checking desk. Checkers gather evidence for and against a claim,
and record where each source got its information, so that three articles which repeat one press release
count once. An editor who had no part in the claim publishes a verdict when enough independent sources
back it. If a source is later retracted, every verdict that's left with too little support is reopened.

## From a claim to a retraction
The server reads its staff from a file when it starts, so a change to that file takes a restart. Each
line has a name, a role and a token, which may be written as `sha256:` and its hash in hex. Role 0 is a
checker, 1 is an editor and 2 is a chief, and each includes those below it. These commands start an empty
desk with the checker cy and the editor ed:

```sh
CY=$(openssl rand -hex 16) ED=$(openssl rand -hex 16) demo=$(mktemp -d)
printf 'cy 0 %s\ned 1 %s\n' "$CY" "$ED" > "$demo/staff.txt"
stet build
STAFF=$demo/staff.txt DATA=$demo/data tmp/main > "$demo/log" 2>&1 &
curl -s --retry 5 --retry-connrefused -o /dev/null 127.0.0.1:8080/healthz
```

Next, in the same shell, cy researches a claim and ed rules on it. A verdict needs two independent
sources, until a chief sets another minimum.

```sh
post() { curl -s "127.0.0.1:8080$2" -H "Authorization: Bearer $1" --json "$3"; }
new() { post "$CY" "$@" | cut -d '"' -f 4; }  # prints the new thing's id
attach() { new "/claims/$claim/evidence" "{\"source\": \"$1\", \"stance\": \"for\"}" > /dev/null; }
status() { curl -s "127.0.0.1:8080/claims/$claim" -H "Authorization: Bearer $CY" | grep -o '"status":"[a-z]*"'; }

# Two papers repeat one press release, so the verdict is refused.
claim=$(new /claims '{"text": "The bridge is closed"}')
release=$(new /sources '{"title": "Press release", "url": "https://city.example/bridge"}')
attach "$(new /sources "{\"title\": \"Morning paper\", \"cites\": [\"$release\"]}")"
attach "$(new /sources "{\"title\": \"Evening paper\", \"cites\": [\"$release\"]}")"
post "$ED" "/claims/$claim/verdicts" '{"is_true": true}'; echo

# An interview is a second independent source, so now it's published.
attach "$(new /sources '{"title": "Interview with the engineer"}')"
post "$ED" "/claims/$claim/verdicts" '{"is_true": true}' > /dev/null
status

# Retracting the release discounts both papers, which reopens the claim.
post "$ED" "/sources/$release/retraction" '{"reason": "The city withdrew it"}' > /dev/null
status
kill $!
```

That prints three lines:

```text
{"error":"too_little_support","message":"the verdict needs 2 independent sources, and has 1"}
"status":"published"
"status":"reopened"
```

The settings are environment variables. By default `STAFF` is staff.txt, `DATA` is the folder data,
`HOST` is 127.0.0.1, `PORT` is 8080, and `TIME_LIMIT`, the longest that a request may take, is 5m.

## Routes
Every route but `/healthz` needs a bearer token, and takes and returns JSON.

| Route | Who may call it | Use it to |
|-|-|-|
| `POST /claims` | Checkers | Submit a claim with the given `text`. |
| `GET /claims` | Checkers | List the claims. `?status=` may be `open`, `published` or `reopened`, or empty for all. |
| `GET /claims/:id` | Checkers | Show the status, the verdict and each side's independent sources. |
| `POST /claims/:id/evidence` | Checkers | Attach a `source`, with a `stance` of `for` or `against` and an optional `note`. |
| `GET /claims/:id/evidence` | Checkers | List the pieces of evidence. |
| `POST /claims/:id/evidence/:piece/strike` | Whoever added it, or an editor | Strike the piece with that id, for a `reason`. |
| `POST /claims/:id/verdicts` | Editors | Publish the verdict `is_true`. |
| `GET /claims/:id/history` | Checkers | List each verdict and reopening, with who, when and why. |
| `POST /sources` | Checkers | Register a `title`, with an optional `url` and a list of the source ids that it `cites`. |
| `GET /sources` | Checkers | List the sources. `?url=` finds one by any of its addresses. |
| `GET /sources/:id` | Checkers | Show whether the source `stands`, and the `origins` that it traces back to. |
| `POST /sources/:id/urls` | Checkers | Add a `url`, such as an archived copy's, to the source's `other_urls`. |
| `POST /sources/:id/citations` | Checkers | Record that the source got its information from another `source`. |
| `POST /sources/:id/citations/:cited/strike` | Whoever recorded it, or an editor | Strike the citation of the source with that id, for a `reason`. |
| `POST /sources/:id/retraction` | Editors | Retract the source for good, for a `reason`. |
| `GET /policy` | Checkers | Show `minimum_sources`. |
| `PUT /policy` | Chiefs | Set `minimum_sources`. |
| `GET /healthz` | Anyone | See that the server is up. |

A list comes oldest first, as `{"items": […], "next": …}`, and `?from=` with that `next` gets the next
batch. An error has a code in `error` and a `message`. To retry a write safely, send an `Idempotency-Key`.

A *strike* marks a piece of evidence or a citation as a mistake. The entry stays listed in its place, and
its `struck` changes from null to the `reason`, `struck_by` and `struck_at`. A strike is final, though the
same thing can be added again.

A citation, a strike or a retraction reopens the verdicts that it leaves short, and lists their claims in
its reply's `reopened_claims`. The history gives the cause as `citation`, `evidence_struck`,
`citation_struck` or `retraction`.

An editor gets 403 `involved` for a verdict on a claim that they submitted, or whose evidence or
citations they changed. A web page is only registered once, however its URL is spelled, and a second
source for it gets 409 `duplicate_source`. NOTES.md has the exact rules for both.

## How sources are counted
Struck pieces and citations are left out of all counting, and a source's addresses play no part in it.

A source that cites nothing is an *original*, and one that cites anything is taken to have no knowledge
of its own. So to credit an article's own reporting, register that reporting as a source, and have the
article cite it too.

A source *stands* if a chain of citations leads from it to an original, with no retraction on the way.
So a source with two origins survives losing one, and sources that only cite each other in a circle
count for nothing.

A side's support is the largest group of its standing sources in which no two have anything upstream in
common, even something retracted. So two separate reports and a round-up of both count as two. The count
is `exact` unless the search for that group stopped early, as "Limits" explains.

## What's proved, checked and tested
`stet prove --thorough` runs the proofs, and `stet test --thorough --scripts` runs the tests.

### What's proved
The proofs take the store's library on trust, and end at the stored rows and the counts. They start from
an empty store, so they don't cover opening data that an older build saved. src/rows.stet defines
"stands" and "independent" for them, and src/rules.stet lists the rules on every change.

These hold for every route:
- A published verdict's sources are from its own side of its claim's unstruck evidence. They all stand,
  and no two share anything upstream. So no retraction, citation or strike misses a verdict.
- No verdict is published in the name of an editor who submitted the claim, or added or struck any of its
  evidence. While an editor's verdict is out, they can't add or strike evidence on that claim.
- Whoever strikes a source's citation, or records a new one beside an unstruck one, can never again
  publish on a claim whose evidence then draws on that source. Nor can they do either while their own
  verdict is out on such a claim.
- Each verdict and each reopening is added to the claim's history, which is never rewritten.
- Every claim, piece of evidence, citation and added address names whoever made it, and an address has
  the time too. None of those is erased or changed, except that a piece or a citation can be struck once.
  A retraction is never undone, and a source's title and URL, and who added it and when, never change.
- A strike is by whoever made the entry or by an editor, has their name and the time, and never changes.
- Evidence and citations only name sources that exist.
- No source is given a page that another has, at registration or as an added address.
- No new claim, title, note or reason is made only of characters that can't be seen.

These hold for the counting, on any stored sources, with circles and chains of any length:
- Whether a source stands is as described above. A retracted source never stands, and nor does one whose
  cited sources have all fallen. A source's origins are all the originals that it traces back to,
  retracted or not.
- The sources that are counted for a side are in its unstruck evidence, stand, and share nothing upstream.
- When a count says that it's exact, no larger group exists. A count under 4 is always exact.
- A verdict whose minimum is 4 or less is never reopened while its side's evidence has enough. Under a
  higher minimum, it's never reopened while its own standing sources are enough and still independent.
- Rechecking a claim's verdict after one of its pieces is struck changes no other claim's verdict.

It's also proved that the limit on evidence only refuses a piece whose own side is full, and that adding
to one side never fills the other. The lookup by page is proved to find just the sources that have it.

### What's checked on each change
A change isn't saved if one of these checks fails:
- Only an editor publishes or retracts, and only in their own name. A verdict is published under the
  desk's minimum, which only a chief sets, and always has at least that many sources.
- A verdict is only reopened if a recount finds it short. That's the same search, so it can stop early in
  the same way.
- Each verdict that the change reaches has its support. It's proved that this overlooks no verdict that
  the change could have left short, so the others aren't read again.

### What's only tested
The tests compare the server with a plain model, break each rule on purpose, and include races, crashes
and disk faults. They alone show the following:
- Staff can sign in, valid requests are accepted, and the replies are right, including `reopened_claims`.
- A strike takes the entry that was asked for and saves its reason, and its refusals come in order.
- The right URLs are one page, a saved link is the one that was sent, and a search uses the lookup by
  page. A repeated address changes nothing, and no address changes a verdict or a history.
- The right characters count as unseen, and older data that breaks today's limits can still be used.
- Nobody else becomes involved in a claim, as by an address, or by a first or a repeated citation.
- A reopening says the right things, and the history has no entry for what didn't happen.
- The search doesn't stop early on small claims or on sources with one origin each, and the second search
  recovers what a verdict had left.
- The limits under "Numbers" are enforced, heavy requests finish, and a change that runs past `TIME_LIMIT`
  saves nothing.

slow/widely_used.stet takes minutes, so `stet test` leaves it out, and its first lines say how to run
it. No test shows how long other writes wait, or the limits on memory. Those were measured by hand.

## Limits

### Numbers
| The limit | What happens past it, and what to do |
|-|-|
| Each side of a claim has at most 500 unstruck pieces, repeats included. | The next gets 409 `too_much_evidence`. Strike one to make room. |
| A source has at most 200 unstruck citations. | The next gets 409 `too_many_citations`. Strike one to make room. |
| A source lists at most 300 citations, struck ones included. | A new one gets the same 409, and nothing makes room. A repeat, a strike or a retraction still works, even if an older build saved more. |
| A source has at most 20 added addresses. | The next gets 409 `too_many_urls`, and nothing makes room. |
| A text has at most 4,000 characters, and a URL 4,000 bytes once it's escaped. | The request gets 400, so send a shorter one. |
| The minimum is from 1 to 500. | Any other gets 400. |
| A list's `?limit=` is from 1 to 200, and is 50 by default. | Any other gets 400. Use `?from=` for the rest. |
| `TIME_LIMIT` is from 1s to 40m. | With any other, the server doesn't start. |

### Tangled evidence
If many sources have several overlapping origins, the search may stop early, once it has found at least
four. The claim then shows `"exact": false`, and its count may be too low, but is never too high. A
verdict is refused unless a large enough group was found. Before a published one is reopened, a second
search starts from the sources that it has left. Even so, **a verdict that needs 5 or more can be reopened
though it has enough.** A minimum of 4 or less avoids that.

### Time
A retraction, a citation or a strike is saved together with its reopenings. Reads go on while it runs.
Other writes wait, but only for so long, counted from when the change is sent:

| `TIME_LIMIT` | A change is saved, and other writes wait, if it ends within |
|-|-|
| 1s to 10s | `TIME_LIMIT` |
| 10s to 130s | 10 s |
| 130s to 4m | `TIME_LIMIT` less 2 minutes |
| 4m to 40m, as by default | 2 minutes |

Past that, **another write may go first, even a verdict on the source that's being retracted.** The long
change then gets 503, as does one that runs past `TIME_LIMIT`, and none of it is saved. If that happens:
1. Send it again, under a `TIME_LIMIT` of 4m or more. It reopens any short verdict that went first.
2. If it needs over 2 minutes, restart the server with a `TIME_LIMIT` that's long enough and just the
   sender in the staff file. That isn't sure to work, since the store's own upkeep can go first too.
3. If it's still refused, have it reach fewer verdicts. Strike the evidence that draws on the source,
   one claim at a time, and then send it again. Those strikes are final, and involve whoever makes them.

The work grows with the number of verdicts reached, times the citations upstream of each one's evidence,
and a long circle of citations adds to it. A retraction took 2 s under 100,000 verdicts on originals, and
3.5 s under 4,300 verdicts with 500 sources each. One that reopened 13,000 of those took 115 s.

### Memory
A change may save any amount, but a request may only use 4 GiB of memory. That's enough for a retraction
under 30,000 verdicts that each rest on 500 sources, but not 42,000. Past it, the change gets 413
`over_memory` and nothing is saved. No setting raises that, so have it reach fewer verdicts, as above.

The data is kept in memory. Once three quarters of the server's limit is in use, a write that adds data
gets 507, and **so can a retraction.** Nothing is saved, so the source stands and its verdicts stay
published. Restart the server with a higher `STET_MEMORY`, such as `STET_MEMORY=8G`, and send the
retraction again. If that isn't set, the limit is the container's or the machine's memory, so add to that.

### Other limits
- An address can't be changed or removed, so one that's added to the wrong source keeps its page there.
- Escaped punctuation, such as `%28` for `(`, or a stray `&` makes another page. Two sources for one page
  then count apart, as do any that an older build saved. Record that one cites the other, and they count once.
- An address that an older build saved isn't tidied again, so a fragment that it lost stays lost.
- A `from` that isn't that list's `next` gives the start of the list.
- `/healthz` says that the server is up, and not that it can save.
- This build opens older data, but an older build may refuse what this one has saved. Take a backup
  before you upgrade, if you may go back.
