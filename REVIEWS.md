# Reviews

## 2027-01-08, at 92f6b2d
**No bug found.** All of this was tried from a separate program that imports the package.
- 320,000 random insertions, batches and removals on up to 30 keys, with edits and lookups between
  them, agreed with a separately written model. So did about 100,000 batches that were built from a
  known order and then given extra firm wishes. No call panicked.
- About 79,000 firm loops each joined up, were a conflict, and had no needless link and no detour.
- Batches of 100,000 ties, attachments to one anchor, chains, waiting chains and circles of each kind
  took under 0.4 s, and a chain with random soft wishes took 1.4 s.
- Odd keys (empty, with NUL, not ASCII, a megabyte long), the lowest and highest phases, values that
  are optional or can't be copied, a copied registry, one inside another, and README.md's examples.

### For the owner to decide
Each of these was seen, and the spec or a ticket allows it.
1. **Unloading a plug-in that failed to load can remove another's entry.** The core has "save". A
   plug-in's batch of "save" and "share" is refused as a duplicate. README.md's unloading loop, run
   on that batch, then removes the core's "save". Keys have no owners, so the host has to remember
   which loads succeeded.
2. **A reload can be refused because of what arrived meanwhile.** "handler" must come after "auth",
   and "auth" is removed. "cache", which must come after "handler" and before "auth", is now
   accepted, and "auth" is refused when it returns. No call swaps an entry in one step.
3. **Nothing reports a firm wish that's dormant.** "zpass" replaces "zauth", and "handler" must come
   after "zpass", which gives zpass, handler. Removing "zpass" gives handler, zauth, so the handler
   now runs ahead of the sign-in. A misspelled target is just as silent. Should such wishes be listed?
4. **There's no way to remove a batch.** 10,000 entries with three random soft wishes each went in
   as a batch in 0.3 s, but removing 1,000 of them took 193 s. With no wishes, it took 2.4 s.
5. **A removal can reorder the rest,** which is NOTES.md's open question: z, m, a became a, z.

### Already settled as rules in NOTES.md, but could still hurt
- A plug-in that must come both before and after "core" keeps "core" out until it's removed.
- A refused batch loses every value in it that can't be copied, even those of blameless entries.
- A firm wish between an entry and its own replacement is ignored, and nothing reports it.
- A key with a line break splits a refusal's sentence over several lines.

### Also noticed
- README.md gives under a second for 1,000 entries with conflicting soft wishes, one at a time. That
  depends on their wishes. With three random soft wishes each it took 1.0 s, in a firm chain as well
  3.3 s, and with ten each in a firm chain 14 s. Most of bench/main.stet took about twice README.md's times.
- An entry may have a second conflict that its loop doesn't show. If "s" in phase 1 must come before
  "x" in phase 0 and also after itself, the loop is s, x, and not the shorter one of "s" alone.

## 2027-01-08, at 57d04d9
**No bug found.** This second review looked where the first didn't, mostly from importing programs.
- Every way for five entries to be in one of two phases, or to replace or be attached to an earlier
  one, with every set of one to three firm wishes to come before: 32 million batches. None panicked,
  nor did a removal after each accepted one. All 25 million firm loops joined up, named no entry
  twice, and were the same for the reversed batch.
- Both tickets promise to keep earlier orders, refusals, sentences and speed. 30,000 random
  registries printed the same as at 4a8d11c, before attachments, and 30,000 with attachments the
  same as at 1772fd6, before removals. Batches of 100,000 took at most about a fifth longer.
- 23 hard shapes, such as hubs, crossed chains of attachments and long firm loops, took at most about
  3 s as a batch of 10,000 or as 1,000 single insertions.
- An importer passes `stet release` and `stet prove deps`. The 93 tests pass as JavaScript and as Wasm.
- Values with a cleanup were each closed once, at the right time. Functions, NaN and `()` as values, a
  constant registry, keys borrowed from the registry itself, and 40 tasks sharing one all worked.
- A million rounds of loading, being refused and unloading took no more memory than a thousand.

### For the owner to decide
Each of these was seen, and the spec, a ticket or README.md allows it.
1. **An edit to a replaced key goes to the plug-in, and leaves with it.** "sync" replaces "save". The
   core sets its item to "disabled" through `get("save")`. Once "sync" is removed, "save" is "enabled"
   again. No call reads or edits the value of a replaced or waiting entry, short of removing it.
2. **Removing an anchor can take a needed step out of a pipeline.** "zauth" is attached right after
   "log", and "handler" must come after "zauth". Removing "log" leaves "handler" running with no
   sign-in. `remove` doesn't say what left with it, so the host has to look at the waiting lists.
3. **One dropped soft wish can slow a registry 500 times, at a size that NOTES.md calls enough.** Take
   step0 to step9999. Each must come after the one before, and would like to come after each of the
   k before it. Add "zplug", which would like to come before step0 and after step9999. Only one wish
   is dropped. README.md warns of the effect, but gives 0.3 s for 10,000 and 15 to 40 s for 100,000.

   | Steps | k | Without "zplug" | With it |
   |-|-|-|-|
   | 10,000 in a batch | 3 | 0.02 s | 1.5 s |
   | 10,000 in a batch | 10 | 0.04 s | 10 s |
   | 10,000 in a batch | 20 | 0.06 s | 31 s |
   | 1,000 singly, with "zplug" first and naming step500 | 20 | 1.1 s | 27 s |
   | 100,000 in a batch, with "zplug" naming step99999 | 3 | 0.2 s | 188 s |

   It isn't listed as a bug, since it only took minutes beyond the sizes that the owner settled on.
