# Reviews

## 2027-01-07, at 909ed0a: one bug

### Bug: a retraction is refused well inside `TIME_LIMIT`, and other writes don't wait for it
**Input.** The minimum is 2. cy registers and attaches everything, ed publishes, and flo retracts.
1. Register A, which cites 200 papers that each cite 25 new originals. Register B in the same way, from
   new sources. Then register 498 articles, of which half cite A alone, and half B alone.
2. Register the originals R and W. Make N claims with R and W for them, and publish each as true. Then
   attach all 498 articles for each of those claims.
3. Make the claims Short and Late, with just R and W for them. Publish Short, but not Late.
4. Retract R. Where the table says so, ed sends a verdict of true on Late one second later.

**The right answer** is 200, with Short reopened, and then 409 `too_little_support` for Late. Every run
below ended within its `TIME_LIMIT`. Rule 14 and README.md say that other writes wait for a change.
README.md gives a 503 only to one that "runs past `TIME_LIMIT`", and says to raise that and send it again.

**What it did:**

| N | `TIME_LIMIT` | The verdict on Late | The retraction |
|-|-|-|-|
| 5 | 3m, or the default of 5m | 409, once the retraction was saved | 200 after 27 s, which is right |
| 5 | 40s, 45s, 60s or 90s | **201** after 10 s | **503** after about 29 s |
| 40 | the default | none sent, and no other caller | **503** after 228 s |
| 40 | the default | **201** after 119 s | **503** after 204 s |
| 41 | 40m, the highest | **201** after 119 s | **503** after 233 s |
| 50 | 40m | none sent, and no other caller | 200 after 288 s, which is right |

Each 503 is `unavailable`, "it can't be done now", and the work is thrown away. R still stands, Short
stays published, and Late, where it was sent, is newly published on R. A new claim in place of Late's
verdict did the same. So while the desk is in use, no setting lets a retraction of over two minutes
through. The log says that the change "took more than 10 s and other writers that were waiting went
first", even with no other caller. These times are from 4 cores, with up to three servers running, so on
a faster machine raise N until the retraction takes over two minutes.

### What else was tried, on the built server
- While a long retraction ran: reads, which took under 30 ms, 600 waiting writes, a twin with the same
  `Idempotency-Key`, SIGTERM and a kill. Nothing was half saved or saved twice.
- Each data file removed, cut short or with a bit flipped, after a clean stop and after a kill. A second
  server on the folder, the folder linked or replaced while in use, a full disk, and a restart with memory
  full. README.md's 507 for a retraction, which the last review didn't see, came with `STET_MEMORY=128M`.
- Data from the first build, both directly and through three later ones, with 25 odd URLs. Its claims,
  histories, involvement, searches and stored replies all held.
- Staff files with a byte order mark, CRLF, repeats and odd names. Huge ids, NULs, the longest texts,
  repeated and unknown JSON fields, one list's cursor on another, and a history of 601 verdicts.
- 5,000 verdicts on a story of 10,000 articles that cite each other, where a retraction took 8 s, and
  five tangles of 500 sources, which were each counted exactly in under 0.2 s.

### For the owner to decide
Each was seen, and none is counted as a bug. The last review's eight are still open. Worst first:

1. **After a kill, a damaged journal can open without saved changes.** A retraction got 200, and the
   server was killed. With data/state.1 then cut in half, it started with 11 of its 20 claims, and the
   source stood again. One flipped bit near the file's end also undid the retraction. One line in the
   log is the only sign. After a clean stop, it refuses such a file. This is the store's way.
2. **Some evidence is far slower than README.md's table suggests.** Each claim in the bug's input has
   about 10,000 citations upstream, and takes about 4 s to show, publish or recheck. So 30 of them hold
   up all writes for 90 s or more, where the table has 20 s for 30 verdicts with 200,000 citations.
3. **`/healthz` says `ok` while nothing can be saved,** with the disk full or the data folder replaced.
   The first write after the folder was replaced got 201, and wasn't there after a restart.
4. **A stray character makes another page.** `https://z.example/x` registers again with a no-break or a
   zero-width space pasted after it, and `?a=1` registers again as `?a=1&`.
5. **A text can look blank.** A claim that's only a zero-width space or a NUL gets 201.

## 2027-01-07, at 05a20c4: no bug found

### What was tried, on the built server
- Addresses: about 60 odd URLs and 15,000 random ones, and the longest that are allowed. Each one that
  was accepted found its source, both as it was sent and as it was saved.
- 22,000 random citations, strikes, retractions, verdicts and added addresses, with the server killed
  between some runs. Every status, count and reopening matched a separate brute-force model.
- No token, malformed bodies, retries with an `Idempotency-Key`, 40 addresses racing for a source's 20
  places, 16 callers racing for one page, and paging through every list.
- Data saved by two older builds, with three sources on one page and a source with 402 citations. It
  opened, was searched and was retracted as the notes say. The older build then refused it, unharmed.
- The limit of 300 citations with the longest reasons, tangled evidence, full memory, the limit on
  time, and the limit on a change's size. With memory full, a new claim got 507, but 200 retractions
  that each reopened a verdict were all saved, so README.md's 507 for a retraction wasn't seen.

### For the owner to decide
Each was seen. None is counted as a bug, since the notes allow it or it may be wanted. Worst first:

1. **One wrong address takes a page for good.** di adds `https://court.example/ruling` to an unrelated,
   retracted source: 200. Registering the real ruling at that URL, or adding it to the right source, then
   gets 409 `duplicate_source`, even for a chief, and a search by it lists only the retracted source.
   This is NOTES.md's open question. The ticket says that any URL may be added to any source, and doesn't
   list that refusal.
2. **A copy that was registered first still counts apart.** A is at `https://city.example/b`, and B is at
   `https://archive.example/b`. Adding B's URL to A gets 409 "a source already has this URL", which
   doesn't name B or say to record a citation. A verdict on A and B alone then gets 201.
3. **One page counts twice if its punctuation is escaped.** `https://en.example/wiki/Bridge_(city)` and
   `https://en.example/wiki/Bridge_%28city%29` both register, and a verdict on those two alone gets 201.
   `'` and `%27`, `@` and `%40`, and `+` and `%20` in a query also make two pages. The URL standard keeps
   those apart, but most sites don't, and NOTES.md doesn't say which escapes are "needless".
4. **Different pages are one if only their fragment differs.** `https://a.example/#/story/1` is saved as
   `https://a.example/`, which no longer links to the story. `https://a.example/#!/story/2` then gets
   409 for another source.
5. **A verdict with enough support can be reopened under a high minimum,** as rule 5 allows. The minimum
   was 20, and a verdict rested on 20 originals. Its evidence also had 120 papers that each cite 3 of 60
   other originals, and 20 of those papers were independent. Retracting the first 20 originals reopened
   it, and publishing again got "needs 20 independent sources, and has 19". That message doesn't say that
   the count may be too low. Ten like trials with minimums of 5 to 10 all stayed published.
6. **A source whose 300 places are used can never be given its true origin.** After 300 recordings and
   strikes of "F cites Y", which any checker can make, recording it again gets 409 even for a chief. F is
   then an original for good, and a verdict on F and Y alone gets 201. The ticket asks for this limit.
7. **A retraction that would save over 64 MiB can't be made at all.** 4,300 published verdicts each rested
   on the same 500 originals. Retracting one of those got 413 `too_large` each time, and it still stands.
   No setting raises that limit. It took over two million pieces of evidence to get there.
8. **Two slips in a query get a list, and no error.** `GET /sources?url=` with an empty value lists every
   source, though an empty `url` gets 400 when it's added. `?from=zzz` starts again at the first page.
