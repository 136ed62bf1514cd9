# Notes

## Open questions about the spec
- **Does a replacement keep the wishes that the replaced entry made?** The spec only gives it those
  aimed at that entry. Here it keeps both, and the phase too, since it comes "in place of" it.
  Otherwise, replacing a sign-in filter could let it slip behind the handler that it guards.
- **Is a replacement present before the entry that it replaces?** Here it isn't. It has no phase of
  its own, so it lies dormant like any wish about an absent key, and no lookup finds it till then.
- **What if two entries replace the same key?** The second is refused, since choosing a winner would
  silently lose the other. A replacement can itself be replaced.
- **Can a wish overrule a phase?** Here it can't. A firm one is refused, and a soft one is dropped.

## Rules that must always hold
1. Every firm wish between present entries holds, and an earlier phase always comes first.
2. An entry is refused only for a real conflict, which is shown, and a refusal changes nothing.
3. The same entries give the same order and the same dropped wishes, however they arrived.
4. A replacement stands where the entry that it replaces would, and inherits the wishes aimed at it.
5. Every entry is in the order exactly once, unless it's replaced or waits for one to replace.
6. A soft wish between present entries holds or is listed as dropped, and is never dropped needlessly.
7. A wish about an absent key does nothing until that key appears.
