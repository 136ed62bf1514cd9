# Notes

## Rules that must always hold
1. Every firm wish between present entries holds, and an earlier phase always comes first.
2. An entry is refused only for a real conflict, which is shown, and a refusal changes nothing.
3. The same entries give the same order and the same dropped wishes, however they arrived and
   whatever has been removed.
4. A replacement stands where the entry that it replaces would, and inherits the wishes aimed at it
   and the entries attached to it.
5. Every entry is in the order exactly once, unless it's replaced or waits for its target or anchor.
6. A soft wish between present entries holds or is listed as dropped, and is never dropped
   needlessly.
7. A wish about an absent key does nothing until that key appears. The dormant list has exactly the
   wishes whose owners a lookup finds and whose targets it doesn't.
8. An attached entry that's present has its anchor's phase and is on the side that it asked for, and
   nothing from outside the anchor's group comes between them.
9. A removal is never refused. It takes out just the entry that was registered under the key, even
   one that's waiting or replaced, and hands back its value, or nothing if there's no such entry.
   Every other entry stays registered, with its value, and still asks for what it did.
10. Removing keys together hands back the same values, and leaves the same registry, as removing
    them one by one.

## Other rules that a user would notice
**Wishes**
- A wish aimed at the entry's own key can't hold, so a firm one is refused and a soft one is dropped.
- Between a replacement's own soft wish and one that it inherits, the lower of the two keys wins.

**Keys, and entries that wait or are replaced**
- Any text is a key, and keys are compared byte for byte.
- An attached entry is listed as waiting even if it has been replaced, or if its anchor is registered
  but waits too.
- A removal doesn't say which entries went back to waiting. Only the waiting lists show those.
- An edit through a replaced key goes to the replacement, and leaves with it. No call reaches the
  value of a replaced or waiting entry, short of removing it.

**Which entry is refused**
- Of entries that conflict, the one that arrives last is refused, even if it has no wishes and only
  wakes those of others. A key that returns after a removal is such an arrival, and keeps nothing of
  the old entry.
- An entry that contradicts itself is accepted while its wishes have no effect. So a plug-in that
  must come before "core" gets in even if it must also come after it, or is attached right after it.
  "core" is then refused until the plug-in is removed.
- Rival replacements, and circles of replacements or attachments, are refused at once, even while
  they'd be waiting.

**What's shown**
- A batch with several conflicts is refused for just one. A key that it has twice is said to be
  "already registered", though neither entry gets in.
- A dropped wish, or a wish or an attachment in a loop, is shown as it was written, even if it names
  a replaced key. The two ends of a loop's link are the entries that hold those places now.
- A firm loop's phases are those of unattached entries, which it reaches through the attachments.
- A circle with no attachment in it is shown as a loop of replacements.
- Sentences show keys as they are, without escaping quotes or line breaks.

**How fast is fast enough**
- Where soft wishes conflict, 1,000 entries one at a time and 10,000 in a batch are enough, and not
  every shape has to be fast. README.md's limits for a pipeline hold whatever its plug-in's key is.
- A batch of 20,000, each attached to the one before and with a firm wish, takes a few seconds at
  most.
