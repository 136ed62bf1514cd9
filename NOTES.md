# Notes

## Open questions about the spec
- **Does a replacement keep the wishes that the replaced entry made?** The spec only gives it those
  aimed at that entry. Here it keeps both, and the phase too, since it comes "in place of" it.
  Otherwise, replacing a sign-in filter could let it slip behind the handler that it guards.
- **Is a replacement present before the entry that it replaces?** Here it isn't. It has no phase of
  its own, so it lies dormant like any wish about an absent key, and no lookup finds it till then.
- **What if two entries replace the same key?** The second is refused, since choosing a winner would
  silently lose the other. A replacement can itself be replaced.
- **Can a wish overrule a phase?** Here it can't. A firm one is refused, and a soft one is dropped.
- **Should an entry that contradicts itself be refused at once?** Here it isn't while the wishes are
  dormant. So a plug-in that must come both before and after "core" is accepted, and "core" is then
  refused for good, since entries can't be removed. Refusing the plug-in would spare "core", but
  wishes about absent keys would no longer be wholly dormant.
- **Should a replacement's own soft wish beat one that it inherits?** Here the lower of the two keys
  wins, as between any entries, so renaming the replacement can change which is dropped.
- **Should a firm wish between an entry and its own replacement be refused?** Here it has no effect,
  and nothing reports it. Read strictly, the spec would aim it at the replacement itself: a loop.
- **Should a refusal hand the entries back?** Here it doesn't, so a value that can't be copied is
  lost, and so is every other one in its batch. Returning them would change what `insert` fails with.
- **How large must a registry get?** The spec gives no size. Here thousands of entries whose soft
  wishes conflict are slow to insert one at a time (README.md has the times). Keeping an order up to
  date as wishes are tried would save many searches, but take more code and proof.

## Rules that must always hold
1. Every firm wish between present entries holds, and an earlier phase always comes first.
2. An entry is refused only for a real conflict, which is shown, and a refusal changes nothing.
3. The same entries give the same order and the same dropped wishes, however they arrived.
4. A replacement stands where the entry that it replaces would, and inherits the wishes aimed at it.
5. Every entry is in the order exactly once, unless it's replaced or waits for one to replace.
6. A soft wish between present entries holds or is listed as dropped, and is never dropped needlessly.
7. A wish about an absent key does nothing until that key appears.

## Other rules that a user would notice
- Of entries that conflict, the one that arrives last is refused, even if it has no wishes and only
  wakes those of others.
- A soft wish between an entry and its own replacement isn't listed as dropped.
- A wish aimed at the entry's own key can't hold, so a firm one is refused and a soft one is dropped.
- The wishes of a waiting replacement, and those aimed at it, lie dormant with it.
- The key of a replaced or waiting entry is still taken.
- Rival replacements and loops of replacements are refused at once, even while they'd be waiting.
- A batch with several conflicts is refused for just one. Of three or more rivals, the two with the
  lowest keys are shown.
- A dropped wish, or one in a loop, is shown as it was written, even if it names a replaced key. The
  two ends of a loop's link are the entries that hold those places now.
- A key that's twice in one batch is said to be "already registered", though neither entry gets in.
- Sentences show keys as they are, without escaping quotes or line breaks.
- Keys are compared byte for byte, and any text is a key. Entries can't be removed.
