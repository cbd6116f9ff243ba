# Notes

## Open questions about the spec
- **Does a new minimum apply to verdicts that are already out?** Here it doesn't. Each verdict is
  held to the minimum that it was published under, so raising it doesn't withdraw the archive.
- **Who is "the desk" that sets the minimum?** Here it's a chief editor, so that an ordinary editor
  can't lower the bar for their own verdict.
- **Who may retract a source?** Here it's any editor, and not a checker, since it can't be undone.
- **Who may read a published verdict?** Here it's only the desk's staff. Nothing is public.
- **Can a mistake be taken back?** The spec has no way to, so evidence, citations and retractions
  are permanent. Removing a citation would let one source be counted twice.

## Rules that must always hold
1. No verdict is published, or stays published, without enough independent sources behind it.
2. Sources that share an upstream origin count once, however long the chain between them.
3. Nobody publishes a verdict on a claim that they submitted or added evidence to, and only editors
   publish.
4. A retracted source counts for nothing, and nor does whatever relied solely on it.
5. A verdict that still has enough support stays published.
6. A claim's history has every verdict and every reopening, and is never rewritten.
