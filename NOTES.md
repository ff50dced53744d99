# Notes

## Open questions about the spec
- **Does "commits nothing new" let a minority learn of old decisions?** We say yes. A request that a
  majority accepted before a cut may still reach a cut-off site's order, since it isn't new.
- **Does a server forget anything in an outage?** We say no: it hears nothing and does nothing, and
  comes back as it was, as if it kept its state on disk. One that forgot would count as a liar.
- **What about two liars in one site?** The spec promises nothing. The simulator runs it anyway, and
  reports any rule that breaks.

## Rules that must always hold
1. A site's message counts only with three distinct endorsements from its own servers.
2. With at most one liar in a site, its honest servers take the same steps, so it votes as one.
3. With at most one liar per site, honest servers never commit different requests at one position.
4. A minority of sites commits nothing new.
5. No request is committed twice, and none is made up.
6. Every request is committed in the end, while a majority of sites can reach each other and each
   of those has three honest servers running.
