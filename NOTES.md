# Notes

## Open questions about the spec
- **Does a new minimum apply to verdicts that are already out?** Here it doesn't. Each verdict is
  held to the minimum that it was published under, so raising it doesn't withdraw the archive.
- **Who is "the desk" that sets the minimum?** Here it's a chief editor, so that an ordinary editor
  can't lower the bar for their own verdict.
- **Who may retract a source?** Here it's any editor, and not a checker, since it can't be undone.
- **Who may read a published verdict?** Here it's only the desk's staff. Nothing is public.
- **Can a mistake be taken back?** The spec has no way to, so evidence, citations and retractions
  are permanent. Removing a citation would let one source be counted twice.
- **What if the desk can't tell in time whether a verdict has enough?** That takes a minimum of 5 or
  more, and very tangled evidence. The search then stops early, and rules 1 and 5 conflict. Here rule 1
  wins: the verdict is reopened, and may not be publishable again. Editors could be allowed to name its
  sources, or the minimum could be capped at 4.
- **How long may one change hold up the others?** A retraction or a citation is saved whole, and
  other writes wait for it. Here that's up to `TIME_LIMIT`, 5 minutes unless it's set, so a checker who
  builds dense citations on purpose can stall the desk. Past it, nothing is saved and the verdicts
  stay published. The alternative is to save at once and reopen afterward, which bends rule 1.
- **Should a checker's citation be able to do what a retraction does?** Here it can. Recording that an
  original cites its own repeat, or a retracted source, discounts it and reopens its verdicts. The
  alternative is to have an editor confirm a citation that would reopen one.

## Rules that must always hold
1. No verdict is published, or stays published, without enough independent sources behind it.
2. Sources that share an upstream origin count once, however long the chain between them.
3. Nobody publishes a verdict on a claim that they submitted or added evidence to, and only editors
   publish.
4. A retracted source counts for nothing, and nor does whatever relied solely on it.
5. A verdict that still has enough support stays published.
6. A claim's history has every verdict and every reopening, and is never rewritten.
7. Only an editor retracts a source, and the retraction names them.
8. Citations and evidence only name sources that exist.
9. Nobody publishes a verdict on a claim whose evidence they gave a further origin, or gives one while
   their verdict on it is out.
10. A page can't be registered twice under the spellings below, even once it's retracted.
11. Evidence on one side never shuts out the other side's.
12. A citation names whoever recorded it.
13. A source's title and URL, and who added it and when, never change.

## Other rules
- Editors and chiefs may submit claims and add evidence too, and are then involved in those claims.
- A citation is *further* if it's newly recorded for an existing source that already cites something.
  It counts as adding evidence to every claim whose evidence, at that moment and on either side, has
  that source or anything downstream of it, standing or not. Whoever records it is involved in those
  claims for good. It isn't listed as evidence, and uses none of the limit.
- Nobody becomes involved by a retraction, a source's first citation, a repeated one, those given at
  registration, or those saved before further citations counted.
- While an editor's verdict is published, they can't add evidence to its claim. That goes for a further
  citation too, even one that would reopen the verdict. It gets 403 `own_verdict`, and saves nothing.
- The opposite verdict replaces a published one, if it has its own support. The same one gets 409.
- Evidence on the other side doesn't block a verdict. Weighing the two is the editor's job.
- A citation that's recorded later reopens the verdicts that it leaves short, as a retraction does.
- A reopened claim is only published again by an editor, even if its support comes back.
- A published verdict's `sources` are what it rests on now, and may move to its other evidence. The
  history keeps those that it was published on.
- A source that cites anything is taken to have no knowledge of its own. To credit an article's own
  reporting, register that (the interview, say) as a source, and have the article cite it too.
- A source can't cite itself. Repeating a citation changes nothing, and repeating a retraction gets 409.
- A retracted or discounted source can be cited or attached, and counts for nothing.
- A URL is http or https. It's saved without its fragment, user name, default port, `.` and `..`
  segments and needless escapes, and with its host in lower case.
- URLs are also one page if they differ only by `http` or `https`, one leading `www.`, one final slash
  on the path, an empty query, or the parameters `fbclid`, `gclid` and `utm_…`, in lower case. A
  source's `url` keeps all of those. Other parameters, their order and the path's case tell pages apart.
- Since the scheme doesn't count, nor do ports 80 and 443 under either. A second `www.` or final slash
  makes another page. What follows `utm_` may be in any case.
- Two sources that were already saved for one page count apart until someone records that one cites
  the other. A search by URL lists both.
- Spaces and non-ASCII letters in a URL are escaped, except in its host, which needs its `xn--` form.
- A person is their name in the staff file, so a new token under the same name keeps their
  involvement. The file is read at startup, so a change to it takes a restart.
- Each side of a claim has at most 500 pieces of evidence, repeats included, so the minimum is 1 to 500.
- A source cites at most 200 others. A text has at most 4,000 characters, and a URL 4,000 bytes once
  it's escaped.
