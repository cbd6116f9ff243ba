# Notes

## Rules that must always hold
1. No verdict is published, or stays published, without enough independent sources behind it.
2. Sources that share an upstream origin count once, however long the chain between them.
3. A retracted source counts for nothing, and nor does whatever relied solely on it, or a piece of
   evidence or a citation that's struck.
4. A verdict that still has enough support stays published. But under a minimum of 5 or more, a search
   that stops early may reopen or refuse a verdict, since rule 1 comes first.
5. Nobody publishes a verdict on a claim that they're involved in, or becomes involved in a claim while
   their verdict on it is out. "Involvement", below, says who is involved, and nothing ever frees them.
6. Only an editor publishes a verdict or retracts a source. Only an editor, or whoever added a piece or
   recorded a citation, strikes it.
7. A claim's history has every verdict and every reopening, and is never rewritten.
8. The record says who did what, and is never erased or altered. That covers a source's title, URL and
   added addresses, each piece of evidence and citation, each retraction, and each strike with its time
   and reason. What's struck is never restored.
9. Citations and evidence only name sources that exist.
10. Evidence on one side never shuts out the other side's.
11. A page can't be registered twice, even once it's retracted, and a search by any of its spellings
    finds its source. That goes for a source's own URL and its added addresses alike.
12. A saved link leads to the story that was given.
13. No new claim, title, note or reason is made only of unseen characters.
14. A change is saved whole with its reopenings, and within the limits that README.md gives, other
    writes wait for it.

## Other rules

### Involvement
- Someone of any role is involved in a claim once they submit it, add or strike a piece of its evidence
  on either side, or change a citation that reaches it. Nothing else involves anybody.
- To *change* a citation is to strike it, even if it's the source's only one, or to record a *further*
  one, which is a new citation for a registered source that already has an unstruck one. The change
  *reaches* each claim whose unstruck evidence, at that moment and on either side, has the citing source
  or anything downstream of it, standing or not. It isn't listed as evidence, and uses none of that limit.
- Whatever would involve an editor in a claim while their verdict on it is out gets 403 `own_verdict` and
  saves nothing, even if it would have reopened the verdict.
- A person is their name in the staff file, so a new token under the same name keeps their involvement.

### Verdicts
- A verdict keeps the minimum that it was published under.
- The opposite verdict replaces a published one, if it has its own support. The same one gets 409.
- Evidence on the other side doesn't block a verdict. Weighing the two is the editor's job.
- A checker's citation or strike may discount a source and reopen verdicts, without confirmation.
- A reopened claim is only published again by an editor, even if its support comes back.
- A published verdict's `sources` are what it rests on now, and may move to its other evidence. The
  history keeps those that it was published on.

### Sources and strikes
- A source can't cite itself. Repeating a citation changes nothing, and repeating a retraction gets 409.
- A retracted or discounted source can be cited or attached, and counts for nothing.
- A source whose citations are all struck is an original again. What's attached or cited again after a
  strike is a new entry at the end of its list.
- A strike is refused by the first of these: 400 for its reason, 404, 409 `already_struck`,
  403 `forbidden` and 403 `own_verdict`. For a citation, who may strike goes by the unstruck entry.
- Any checker may add an address to any source, even one that's retracted or has no `url`. A page that
  the source already has gets 200 and changes nothing, even if its list is full or an older source shares
  the page. Any other address is refused by the first of these: 400, 404, 409 `too_many_urls` and
  409 `duplicate_source`.

### URLs and texts
- **What's unseen.** A character is *unseen* if it's white space, or a control or format character
  (Unicode's Cc and Cf). A text that has only those gets 400, and any other is saved with all of them.
- **Which URLs are accepted,** for a source, an added address or a search. Unseen characters at the ends
  are dropped before a URL is read or measured, but their escapes aren't. What's left has to be http or
  https, with no ASCII control character, and with its host in ASCII, so in its `xn--` form if need be.
  Anything else gets 400, and so does a search with an empty `url`.
- **How a URL is saved.** It loses its user name, default port, `.` and `..` segments and needless
  escapes, and its host is put in lower case. Spaces and characters outside ASCII are escaped. A fragment
  is kept if it names a story, which means that it begins with `/` or `!` and has some other character
  too. It's escaped as a path is, so a second `#` is `%23`. Any other fragment is dropped, even one that
  begins with `%2F`.
- **Which URLs are one page.** Two saved URLs are one page if they differ only by `http` or `https`,
  port 80 or 443 under either scheme, one leading `www.`, one final slash on the path, an empty query, or
  the parameters `fbclid`, `gclid` and `utm_…`. Those names are in lower case, but what follows `utm_` may
  be in any. Every other difference makes another page, such as a second `www.` or final slash, the path's
  case, other parameters or their order, or any difference in a story's fragment.
