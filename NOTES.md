# Notes

## Open questions about the spec
- **Should `GET /claims?status=` with an empty value get 400, as an empty `url` does?** The ticket only
  names `url`, and a blank status is a usual way to ask for any. So it still lists every claim.

## Rules that must always hold
1. No verdict is published, or stays published, without enough independent sources behind it.
2. Sources that share an upstream origin count once, however long the chain between them.
3. Nobody publishes a verdict on a claim that they submitted or added evidence to, and only editors
   publish.
4. A retracted source counts for nothing, and nor does whatever relied solely on it.
5. A verdict that still has enough support stays published. But under a minimum of 5 or more, a search
   that stops early may reopen or refuse a verdict, since rule 1 comes first.
6. A claim's history has every verdict and every reopening, and is never rewritten.
7. Only an editor retracts a source, and the retraction names them.
8. Citations and evidence only name sources that exist.
9. Nobody publishes a verdict on a claim whose evidence they gave a further origin, or gives one while
   their verdict on it is out.
10. A page can't be registered twice under the spellings below, even once it's retracted. That goes for
    a source's own URL and its added addresses alike.
11. Evidence on one side never shuts out the other side's.
12. A citation names whoever recorded it.
13. A source's title and URL, and who added it and when, never change.
14. A change is saved whole with its reopenings, and within the limits that README.md gives, other
    writes wait for it.
15. What's struck counts for nothing, so no verdict stays published that needed it.
16. Nothing struck is erased, altered or restored. It keeps who made it and when, and who struck it,
    when and why.
17. A strike frees nobody from involvement. Nobody publishes a verdict on a claim that their strike
    reached, or makes such a strike while their verdict on it is out.
18. Only an editor, or whoever added a piece or recorded a citation, strikes it.
19. A search by any of a source's addresses finds it.
20. An added address names whoever added it, and is never changed or removed.
21. A saved link leads to the story that was given.
22. No new claim, title, note or reason is made only of unseen characters.

## Other rules
- Only a chief sets the minimum. A verdict keeps the minimum that it was published under.
- Nothing is public. Only the desk's staff can read a verdict.
- Retractions and strikes are permanent. What's struck stays listed in its place, and may be attached or
  cited again, as a new entry at the end.
- What's struck is ignored by every rule below, including the limits, except that it counts toward the
  300 listed citations, and whoever was involved through it stays so. A source whose citations are all
  struck is an original again.
- Striking a piece, on either side, counts as adding evidence to its claim. Striking a citation counts
  as a further citation for the citing source, even if it was that source's only one.
- A strike is refused by the first of these: 400 for its reason, 404, 409 `already_struck`,
  403 `forbidden` and 403 `own_verdict`. For a citation, who may strike goes by the unstruck entry.
- Editors and chiefs may submit claims and add evidence too, and are then involved in those claims.
- A citation is *further* if it's newly recorded for an existing source that already cites something.
  It counts as adding evidence to every claim whose evidence, at that moment and on either side, has
  that source or anything downstream of it, standing or not. Whoever records it is involved in those
  claims for good. It isn't listed as evidence, and uses none of the limit. Evidence that's attached
  later doesn't involve them.
- Nobody becomes involved by a retraction, a source's first citation, a repeated one, those given at
  registration, or those saved before further citations counted.
- While an editor's verdict is published, they can't add evidence to its claim. That goes for a further
  citation or a strike too, even one that would reopen the verdict. It gets 403 `own_verdict`, and saves
  nothing.
- The opposite verdict replaces a published one, if it has its own support. The same one gets 409.
- Evidence on the other side doesn't block a verdict. Weighing the two is the editor's job.
- A later citation or a strike reopens the verdicts that it leaves short, as a retraction does. A
  checker's citation or strike may discount a source and reopen verdicts, without confirmation.
- A reopened claim is only published again by an editor, even if its support comes back.
- A published verdict's `sources` are what it rests on now, and may move to its other evidence. The
  history keeps those that it was published on.
- A source that cites anything is taken to have no knowledge of its own. To credit an article's own
  reporting, register that (the interview, say) as a source, and have the article cite it too.
- A source can't cite itself. Repeating a citation changes nothing, and repeating a retraction gets 409.
- A retracted or discounted source can be cited or attached, and counts for nothing.
- A URL is http or https. It's saved without its user name, default port, `.` and `..` segments and
  needless escapes, and with its host in lower case.
- A fragment is saved if it begins with `/` or `!` and has some other character too. It's escaped as a
  path is, so a second `#` is `%23`, and it tells pages apart exactly as saved. The other rules on
  spellings apply to what's before it. Any other fragment is dropped, even one that begins with `%2F`.
- An address that was saved under older rules stays as it is, so it has the page that it now names.
- URLs are also one page if they differ only by `http` or `https`, one leading `www.`, one final slash
  on the path, an empty query, or the parameters `fbclid`, `gclid` and `utm_…`, in lower case. A
  source's `url` keeps all of those. Other parameters, their order and the path's case tell pages apart.
- Ports 80 and 443 never make another page, under either scheme.
- A second `www.` or final slash makes another page. What follows `utm_` may be in any case.
- Two sources that were already saved for one page count apart until someone records that one cites
  the other. A search by URL lists both.
- A search by an empty or a bad URL gets 400. Only leaving `url` out lists every source.
- Any checker may add an address to any source, even one that's retracted or has no `url`. It's saved
  in the same form as a `url`. It changes no count, verdict or history, and involves nobody.
- Adding a page that the source already has changes nothing and gets 200, even if its list is full or
  an older source shares the page. Otherwise an address is refused by the first of these: 400, 404,
  409 `too_many_urls` for a 21st, and 409 `duplicate_source`.
- A character is *unseen* if it's white space, or a control or format character (Unicode's Cc and Cf).
  Those at a URL's ends are dropped before it's read or measured, but not their escapes. Inside it, an
  ASCII control character gets 400, and the others are escaped.
- A text that has only unseen characters gets 400, and any other is saved with all of them. Such texts
  that are already saved show unchanged, and what has them can still be struck or retracted.
- Spaces and non-ASCII letters in a URL are escaped, except in its host, which needs its `xn--` form.
- A person is their name in the staff file, so a new token under the same name keeps their
  involvement. The file is read at startup, so a change to it takes a restart.
- Each side of a claim has at most 500 pieces of evidence, repeats included, so the minimum is 1 to 500.
- A source cites at most 200 others. A text has at most 4,000 characters, and a URL 4,000 bytes once
  it's escaped.
- A source lists at most 300 citations, struck ones included, so that it can always be retracted. That
  only refuses a new citation, and never a repeat, a strike or a retraction, even if more are saved.
