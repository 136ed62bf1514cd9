# Notes

## Open questions about the spec
None.

## Rules that must always hold
1. Every firm wish between present entries holds, and an earlier phase always comes first. An
   attached entry has its anchor's phase.
2. An entry is refused only for a real conflict, which is shown, and a refusal changes nothing.
3. The same entries give the same order and the same dropped wishes, however they arrived and
   whatever has been removed.
4. A replacement stands where the entry that it replaces would, and inherits the wishes aimed at it
   and the entries attached to it.
5. Every entry is in the order exactly once, unless it's replaced or waits for its target or anchor.
6. A soft wish between present entries holds or is listed as dropped, and is never dropped needlessly.
7. A wish about an absent key does nothing until that key appears. The dormant list has exactly the
   wishes whose owners a lookup finds and whose targets it doesn't.
8. An attached entry that's present is on the side of its anchor that it asked for, and nothing from
   outside the anchor's group comes between them.
9. A removal is never refused. It takes out just the entry that was registered under the key, even
   one that's waiting or replaced, and hands back its value. Every other entry stays registered,
   with its value, and still asks for what it did.
10. Removing a key that isn't registered changes nothing, and hands back nothing.
11. Removing keys together hands back the same values, and leaves the same registry, as removing
    them one by one.

## Other rules that a user would notice
- A replacement keeps the phase and the wishes of the entry that it replaces, or its anchor and side.
- A replacement isn't present before the entry that it replaces, nor an attached entry before its
  anchor. Its wishes, and those aimed at it, lie dormant with it.
- A second replacement for the same key is refused. A replacement can itself be replaced.
- A wish can't overrule a phase, break up a group or put an entry on the wrong side of its anchor. A
  firm one is refused, and a soft one is dropped.
- An entry that contradicts itself is accepted while its wishes are dormant. So a plug-in that must
  come both before and after "core" gets in, and "core" is then refused until the plug-in is
  removed. The same goes for one that's attached right after "core" and must come before it.
- Between a replacement's own soft wish and one that it inherits, the lower of the two keys wins.
- A wish between an entry and its own replacement has no effect, even a firm one, and isn't
  listed as dropped or dormant.
- A refusal doesn't hand the entries back, so a value that can't be copied is lost with its batch.
- Where soft wishes conflict, 1,000 entries one at a time and 10,000 in a batch are enough. If one
  plug-in puts a pipeline of that size on a loop of wishes, the batch takes two seconds at most and
  the single insertions five, whatever its key. Not every tangle of wishes has to be fast.
- A batch of 20,000, each attached to the one before and with a firm wish, takes a few seconds at
  most.
- Removing 1,000 of 10,000 entries in one call takes two seconds at most, even if each entry has
  three soft wishes about random others.
- A removal may do more than close the gap. If "a" must come after "m", and "m" after "z", then the
  order is z, m, a, and without "m" it's a, z.
- A removal doesn't say which entries went back to waiting. Only the waiting lists show those.
- An edit through a replaced key goes to the replacement, and leaves with it. No call reaches the
  value of a replaced or waiting entry, short of removing it.
- Ties go to the lowest key whose group is free to go next, among the unattached entries of a phase
  and among those on one side of one anchor. The keys of the rest of its group don't count.
- Of entries that conflict, the one that arrives last is refused, even if it has no wishes and only
  wakes those of others.
- A wish aimed at the entry's own key can't hold, so a firm one is refused and a soft one is dropped.
- The key of a replaced or waiting entry is taken until that entry is removed.
- A key that returns after a removal is a new arrival. It keeps nothing of the old entry, and is
  refused if it conflicts with the entries and wishes that it wakes.
- An attached entry is listed as waiting even if it has been replaced, or if its anchor is registered
  but waits too.
- Rival replacements, and circles of replacements or attachments, are refused at once, even while
  they'd be waiting. A circle with no attachment in it is still a loop of replacements.
- A batch with several conflicts is refused for just one. Of three or more rivals, the two with the
  lowest keys are shown.
- A dropped wish, or a wish or an attachment in a loop, is shown as it was written, even if it names
  a replaced key. The two ends of a loop's link are the entries that hold those places now.
- A firm loop shows just the attachments that it rests on, and may follow one in either direction.
  Its phases are those of unattached entries, which it reaches through the attachments.
- A key that's twice in one batch is said to be "already registered", though neither entry gets in.
- Sentences show keys as they are, without escaping quotes or line breaks.
- Keys are compared byte for byte, and any text is a key.
