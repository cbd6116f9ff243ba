# Reviews

## 2027-01-07, at 05a20c4: no bug found

### What was tried, on the built server
- Addresses: about 60 odd URLs and 15,000 random ones, and the longest that are allowed. Each one that
  was accepted found its source, both as it was sent and as it was saved.
- 22,000 random citations, strikes, retractions, verdicts and added addresses, with the server killed
  between some runs. Every status, count and reopening matched a separate brute-force model.
- No token, malformed bodies, retries with an `Idempotency-Key`, 40 addresses racing for a source's 20
  places, 16 callers racing for one page, and paging through every list.
- Data saved by two older builds, with three sources on one page and a source with 402 citations. It
  opened, was searched and was retracted as the notes say. The older build then refused it, unharmed.
- The limit of 300 citations with the longest reasons, tangled evidence, full memory, the limit on
  time, and the limit on a change's size. With memory full, a new claim got 507, but 200 retractions
  that each reopened a verdict were all saved, so README.md's 507 for a retraction wasn't seen.

### For the owner to decide
Each was seen. None is counted as a bug, since the notes allow it or it may be wanted. Worst first:

1. **One wrong address takes a page for good.** di adds `https://court.example/ruling` to an unrelated,
   retracted source: 200. Registering the real ruling at that URL, or adding it to the right source, then
   gets 409 `duplicate_source`, even for a chief, and a search by it lists only the retracted source.
   This is NOTES.md's open question. The ticket says that any URL may be added to any source, and doesn't
   list that refusal.
2. **A copy that was registered first still counts apart.** A is at `https://city.example/b`, and B is at
   `https://archive.example/b`. Adding B's URL to A gets 409 "a source already has this URL", which
   doesn't name B or say to record a citation. A verdict on A and B alone then gets 201.
3. **One page counts twice if its punctuation is escaped.** `https://en.example/wiki/Bridge_(city)` and
   `https://en.example/wiki/Bridge_%28city%29` both register, and a verdict on those two alone gets 201.
   `'` and `%27`, `@` and `%40`, and `+` and `%20` in a query also make two pages. The URL standard keeps
   those apart, but most sites don't, and NOTES.md doesn't say which escapes are "needless".
4. **Different pages are one if only their fragment differs.** `https://a.example/#/story/1` is saved as
   `https://a.example/`, which no longer links to the story. `https://a.example/#!/story/2` then gets
   409 for another source.
5. **A verdict with enough support can be reopened under a high minimum,** as rule 5 allows. The minimum
   was 20, and a verdict rested on 20 originals. Its evidence also had 120 papers that each cite 3 of 60
   other originals, and 20 of those papers were independent. Retracting the first 20 originals reopened
   it, and publishing again got "needs 20 independent sources, and has 19". That message doesn't say that
   the count may be too low. Ten like trials with minimums of 5 to 10 all stayed published.
6. **A source whose 300 places are used can never be given its true origin.** After 300 recordings and
   strikes of "F cites Y", which any checker can make, recording it again gets 409 even for a chief. F is
   then an original for good, and a verdict on F and Y alone gets 201. The ticket asks for this limit.
7. **A retraction that would save over 64 MiB can't be made at all.** 4,300 published verdicts each rested
   on the same 500 originals. Retracting one of those got 413 `too_large` each time, and it still stands.
   No setting raises that limit. It took over two million pieces of evidence to get there.
8. **Two slips in a query get a list, and no error.** `GET /sources?url=` with an empty value lists every
   source, though an empty `url` gets 400 when it's added. `?from=zzz` starts again at the first page.
