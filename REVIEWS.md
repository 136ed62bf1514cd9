# Reviews

## 2027-01-08, at 92f6b2d
**No bug found.** All of this was tried from a separate program that imports the package.
- 320,000 random insertions, batches and removals on up to 30 keys, with edits and lookups between
  them, agreed with a separately written model. So did about 100,000 batches that were built from a
  known order and then given extra firm wishes. No call panicked.
- About 79,000 firm loops each joined up, were a conflict, and had no needless link and no detour.
- Batches of 100,000 ties, attachments to one anchor, chains, waiting chains and circles of each kind
  took under 0.4 s, and a chain with random soft wishes took 1.4 s.
- Odd keys (empty, with NUL, not ASCII, a megabyte long), the lowest and highest phases, values that
  are optional or can't be copied, a copied registry, one inside another, and README.md's examples.

### For the owner to decide
Each of these was seen, and the spec or a ticket allows it.
1. **Unloading a plug-in that failed to load can remove another's entry.** The core has "save". A
   plug-in's batch of "save" and "share" is refused as a duplicate. README.md's unloading loop, run
   on that batch, then removes the core's "save". Keys have no owners, so the host has to remember
   which loads succeeded.
2. **A reload can be refused because of what arrived meanwhile.** "handler" must come after "auth",
   and "auth" is removed. "cache", which must come after "handler" and before "auth", is now
   accepted, and "auth" is refused when it returns. No call swaps an entry in one step.
3. **Nothing reports a firm wish that's dormant.** "zpass" replaces "zauth", and "handler" must come
   after "zpass", which gives zpass, handler. Removing "zpass" gives handler, zauth, so the handler
   now runs ahead of the sign-in. A misspelled target is just as silent. Should such wishes be listed?
4. **There's no way to remove a batch.** 10,000 entries with three random soft wishes each went in
   as a batch in 0.3 s, but removing 1,000 of them took 193 s. With no wishes, it took 2.4 s.
5. **A removal can reorder the rest,** which is NOTES.md's open question: z, m, a became a, z.

### Already settled as rules in NOTES.md, but could still hurt
- A plug-in that must come both before and after "core" keeps "core" out until it's removed.
- A refused batch loses every value in it that can't be copied, even those of blameless entries.
- A firm wish between an entry and its own replacement is ignored, and nothing reports it.
- A key with a line break splits a refusal's sentence over several lines.

### Also noticed
- README.md gives under a second for 1,000 entries with conflicting soft wishes, one at a time. That
  depends on their wishes. With three random soft wishes each it took 1.0 s, in a firm chain as well
  3.3 s, and with ten each in a firm chain 14 s. Most of bench/main.stet took about twice README.md's times.
- An entry may have a second conflict that its loop doesn't show. If "s" in phase 1 must come before
  "x" in phase 0 and also after itself, the loop is s, x, and not the shorter one of "s" alone.
