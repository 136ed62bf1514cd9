# registry
This Stet package keeps named values in order when no one module knows them all. It suits menus, filters and processing steps that come from plug-ins which know each other only by name. Each entry can ask to come before, after, right beside or in place of others, even ones that haven't been registered yet. The order depends only on the entries, and not on when they arrived.

## Putting a menu in order
Add the package to your program with `stet add PATH/TO/THIS/FOLDER local/registry`. Then insert an entry for each item, and read them back in order.

```stet
import local/registry { Entry, Registry, Wish }

fn main() {
  var menu = Registry<Text>.new()

  // Plug-ins may name "save" before it arrives.
  menu.insert(Entry { key: "print", value: "Print", wishes: [Wish.after("save")] })
  menu.insert(Entry { key: "sync", value: "Save online", place: :instead_of("save") })
  menu.insert(Entry { key: "help", value: "Help", wishes: [Wish.before("about")] })

  // A higher phase always comes later, so the wish of "save" can't be granted.
  menu.insert(Entry { key: "quit", value: "Quit", place: :phase(9) })
  menu.insert(Entry { key: "save", value: "Save", wishes: [Wish.after("quit").if_possible()] })

  for (_, label) in menu.iter() { Console.print(label) }
  for wish in menu.dropped_wishes() { Console.print("dropped: {wish}") }
  for wish in menu.dormant_wishes() { Console.print("dormant: {wish}") }
}
```

It prints:

```text
Help
Save online
Print
Quit
dropped: "save" would like to come after "quit"
dormant: "help" must come before "about"
```

An insertion that contradicts the other entries fails with a `Refusal`, and changes nothing. demo/main.stet is a longer program, which handles one.

## What an entry can ask for
An entry has a key, a value, a place and any number of wishes. Its place is one of three kinds:
- `:phase(n)` puts it in a numbered **phase**, and lower phases come first. The default is phase 0.
- `:instead_of(key)` makes it a **replacement** for the entry with that key, which is its **target**.
- `:right_before(key)` or `:right_after(key)` **attaches** it to the entry with that key, which is its **anchor**.

A replacement or an attached entry **waits** until its target or its anchor is **present**, which means registered and not waiting itself. A waiting entry isn't in the order, and no lookup finds it. Its key is still taken, as a replaced entry's is.

`Wish.before(key)` asks for any earlier place than that key's, and `Wish.after(key)` for any later one. The entry that makes a wish is its **owner**. A wish is **firm**, so an insertion that would break it is refused, unless `.if_possible()` makes it **soft**. A soft wish that can't be granted is **dropped**.

A wish only takes effect while its owner and the key that it names are both present:
- If the owner is present and the other key isn't, the wish is **dormant**, and `dormant_wishes` lists it. That's how you find a misspelled key.
- If the owner is waiting, its wishes have no effect either, but they aren't called dormant, and `dormant_wishes` doesn't list them. The entry itself is listed, by `waiting_replacements` or `waiting_attachments`.

## The calls
| Call | What it does |
|-|-|
| `insert(entry)` | Adds an entry, or fails with a `Refusal` and changes nothing. |
| `insert_all(entries)` | Adds all of the entries, or none. |
| `remove(key)` | Takes out the entry that was registered under that key and returns its value, or none if there's no such entry. It's never refused. |
| `remove_all(keys)` | Does the same for each key in turn, for about the cost of one removal. It returns an answer for each key, in the order given, which is none if the key isn't registered or came earlier in the list. |
| `get(key)` | Looks up a key and returns its value, which you can edit in place, or none if it isn't present. A replaced key finds its replacement's value. |
| `resolve(key)` | Returns the key of the entry that `get` finds. |
| `position(key)` | Returns where that entry is in the order. |
| `order()`, `iter()` | Give the keys in order, or each key with its value. |
| `dropped_wishes()` | Lists the soft wishes that couldn't be granted, as they were written. They're sorted by their owners' keys, and then as each owner lists them. |
| `dormant_wishes()` | Lists the dormant wishes, firm or soft, in the same way. It includes those of a replaced owner, since its replacement inherits them. |
| `waiting_replacements()` | Lists the keys of the replacements whose targets aren't present yet, in sorted order. |
| `waiting_attachments()` | Lists the attached entries whose anchors aren't present yet, each with the side and the anchor that it named, sorted by key. |

## Keeping an item beside its neighbor
A wish to come after "save" is granted by any later place. To stay next to it, an entry can be attached to it in place of naming a phase.

```stet
import local/registry { Entry, Registry, Wish }

fn main() {
  var menu = Registry<Text>.new()
  menu.insert_all([
    Entry { key: "open", value: "Open" },
    Entry { key: "save", value: "Save", wishes: [Wish.after("open")] },
    Entry { key: "print", value: "Print", wishes: [Wish.after("save")] },
    Entry { key: "quit", value: "Quit", wishes: [Wish.after("print")] },
  ])

  // Plug-ins add their items, and one misspells its anchor.
  menu.insert(Entry { key: "save_as", value: "Save as", place: :right_after("save") })
  menu.insert(Entry { key: "export", value: "Export", place: :right_before("print") })
  menu.insert(Entry { key: "recent", value: "Open recent", place: :right_after("opne") })

  Console.print(menu.order().join(", "))
  for waiting in menu.waiting_attachments() { Console.print("waiting: {waiting}") }
}
```

It prints:

```text
open, save, save_as, export, print, quit
waiting: "recent" is attached right after "opne"
```

## Unloading a plug-in
`remove` and `remove_all` take the entry that was registered under that very key, even if it's waiting or has been replaced. So a plug-in that removes the keys that it registered never takes another's entry. Don't unload one whose batch was refused, since its keys may be someone else's.

```stet
import local/registry { Entry, Registry }

fn main() {
  var menu = Registry<Text>.new()
  menu.insert_all([Entry { key: "open", value: "Open" }, Entry { key: "save", value: "Save" }])

  // A cloud plug-in loads, and another plug-in attaches an item to one of its two.
  cloud: List<Entry<Text>> = [
    Entry { key: "sync", value: "Save online", place: :instead_of("save") },
    Entry { key: "share", value: "Share" },
  ]

  menu.insert_all(cloud)
  menu.insert(Entry { key: "mail", value: "Share by mail", place: :right_after("share") })

  menu.remove_all(cloud.map(entry => entry.key))
  Console.print("unloaded: {menu.order().join(", ")}")
  for waiting in menu.waiting_attachments() { Console.print("waiting: {waiting}") }

  menu.insert_all(cloud)
  Console.print("reloaded: {menu.order().join(", ")}")
}
```

It prints:

```text
unloaded: open, save
waiting: "mail" is attached right after "share"
reloaded: open, sync, share, mail
```

- When a replacement is removed, the entry that it replaced has its place back, with its own value.
- Entries that replace the removed key or are attached to it stay registered, and wait along with whatever rests on them. They return when that key does.
- The order and the dropped wishes become what they'd be if the entry had never arrived. Usually the entries behind it just move up. But any that it held in place may move too, and a dropped wish may now be granted, even at the cost of one with a lower priority.

## How the order is settled
1. **Phases** come first, lowest to highest. An attached entry has its anchor's.
2. **Groups** are never broken up. An entry's group is the groups of those attached before it, then the entry, and then the groups of those attached after it. Whole groups move to grant wishes.
3. **Firm wishes** between present entries all hold.
4. **Soft wishes** are tried in the order of their owners' keys, and then as each entry lists them. One is dropped only if it contradicts the phases, the groups, the firm wishes and the soft ones kept so far.
5. **Keys** decide the rest, among *siblings*: the unattached entries of a phase, or those on one side of one anchor. Of the siblings whose groups are free to go next, the one whose own key has the lowest bytes does.

**A replacement** takes over its target's place: its phase or its anchor and side, its wishes, the wishes aimed at it, whatever is attached to it and its turn among the keys. It may add wishes, and may itself be replaced. A wish between an entry and its own replacement has no effect, even a firm one, since only one of the two is in the order. It isn't listed as dropped or dormant.

## When an insertion is refused
A `Refusal` prints as a sentence, and can be matched:

| Case | Why |
|-|-|
| `:firm_loop(links)` | Firm wishes contradict each other, the phases or the attachments. Each link names two entries, and the wish or the phases that put them in that order, or the attachment that holds them together, which the loop may follow either way. The loop has no detour, and only the attachments that it rests on, though other entries may form a shorter one. |
| `:duplicate_key(key)` | The key is taken, or a batch has it twice. |
| `:rival_replacements(rivals)` | Two entries replace the same key. |
| `:replacement_loop(keys)` | Entries replace each other in a circle. |
| `:attachment_loop(steps)` | Entries are attached to or replace each other in a circle, or one is attached to itself. Each step has an entry's key and the place that it asked for. |

If "save_as" is attached right after "save", then "share" can't insist on coming between them from outside the group:

```text
firm wishes form a loop: save -> share ("share" must come after "save"), share -> save_as ("share" must come before "save_as"), save_as -> save ("save_as" is attached right after "save")
```

A refusal doesn't hand the entries back, so a value that can't be copied, such as a connection, is dropped with it.

## Speed
Lookups take constant time, and iteration does no sorting. Each insertion or removal settles the whole order again, so give thousands of entries to `insert_all`, and many keys to `remove_all`. `dormant_wishes` goes through all of the wishes each time that it's called.

**What's slow** is dropping thousands of soft wishes among entries that are all on loops of wishes together, as in the table's last rows. Each dropped wish takes a search, and may make the kept ones after it take searches too, up to a few dozen passes over all of the wishes. One at a time, every insertion or removal pays for all of that again.

The table's times are for these shapes of registry:
- In a *chain*, each entry must come after the next. In a *ring*, each would like to, and the last would like to come after the first.
- In a *line of replacements*, each entry replaces the one before. In *nested groups*, each is attached to the one before, and must come after the first.
- In a *pipeline*, each step must come after the one before, and would like to come after each of the 20 before it. Its *plug-in* would like to come before the first step and after the last (or, one at a time, the middle one).
- In an *opposed pipeline*, each step would also like to come before the first. An *opposed chain* is the same without the 20 soft wishes.
- A *loose pipeline* is a pipeline and its plug-in with shuffled keys, and with each firm wish changed to a soft one that can't hold.
- In a *tangle*, each entry would like to come after three random ones, or after 20 in a *dense tangle*. In a *grouped tangle*, each entry after the first 100 is attached to one of those.

`stet build bench/main.stet -o tmp/bench && tmp/bench` prints these rows, in about five minutes. They're from one run on one machine, where runs can differ by a factor of two. Each time is for its shape alone, and isn't a bound.

| Shape | Entries | Dropped wishes | Time |
|-|-|-:|-:|
| Chain | 100,000 as a batch | 0 | 94 ms |
| Chain | 100 one at a time | 0 | 2 ms |
| Chain | 100 of 100 removed one at a time | 0 | 1 ms |
| Chain | 1,000 one at a time | 0 | 161 ms |
| Chain | 1,000 of 1,000 removed one at a time | 0 | 134 ms |
| Chain | 5,000 one at a time | 0 | 4,953 ms |
| Chain | 5,000 of 5,000 removed one at a time | 0 | 3,529 ms |
| Ring | 100,000 as a batch | 1 | 119 ms |
| Line of replacements | 100,000 as a batch | 0 | 70 ms |
| Nested groups | 100,000 as a batch | 0 | 216 ms |
| Nested groups | 1,000 one at a time | 0 | 450 ms |
| Pipeline | 10,000 as a batch | 0 | 60 ms |
| Pipeline and plug-in | 10,001 as a batch | 1 | 99 ms |
| Pipeline | 100,000 as a batch | 0 | 499 ms |
| Pipeline and plug-in | 100,001 as a batch | 1 | 2,045 ms |
| Pipeline | 1,000 one at a time | 0 | 1,058 ms |
| Pipeline and plug-in | 1,001 one at a time | 1 | 2,116 ms |
| Opposed chain | 10,000 as a batch | 10,000 | 353 ms |
| Opposed pipeline | 10,000 as a batch | 10,000 | 2,783 ms |
| Loose pipeline | 10,001 as a batch | 10,000 | 11,234 ms |
| Grouped tangle | 10,000 as a batch | 14,632 | 28 ms |
| Dense tangle | 10,000 as a batch | 86,358 | 1,924 ms |
| Tangle | 10,000 as a batch | 5,435 | 240 ms |
| Tangle | 100,000 as a batch | 54,841 | 33,143 ms |
| Tangle | 1,000 one at a time | 584 | 658 ms |
| Tangle | 5,000 one at a time | 2,760 | 52,191 ms |
| Tangle | 1,000 of 10,000 removed as a batch | 3,806 | 145 ms |
| Tangle | 1,000 of 10,000 removed one at a time | 3,806 | 176,207 ms |

## What's proved
The rules for the order, the wishes, refusals, removals and lookups are proved for every call that returns or is refused, though the searches for loops are checked on every call and not proved. That no call panics, that a loop is shown without detours, the wording of sentences and the speed are only tested.

The claims are in registry.stet and laws.stet, and src/rules.stet and src/conflicts.stet define their terms. In these rules, an entry's wishes include those that it inherits. A dormant wish, one whose owner is waiting, or one between an entry and its own replacement, asks for nothing, so it never counts as broken.

**The order**
- Every firm wish between present entries holds, and a lower phase comes first, with all that's attached to its entries.
- An attached entry that's present is on the side of its anchor that it asked for, and nothing from outside the anchor's group comes between them.
- An entry only comes after a sibling with a higher key if a wish between present entries held its group back. So a dormant wish moves nothing. A replacement takes its turn by the key of the entry that first had its place.
- Two registries with the same entries have the same order and dropped wishes, however those entries arrived.
- A replacement has its target's position, or none while the target has none. An attached entry has a position exactly if its anchor does. A key that was never registered has none.
- The order has each entry exactly once, apart from those that are replaced or waiting, and has nothing else.

**Soft wishes**
- The dropped list is exactly the soft wishes that were made and that the order breaks, in order of priority.
- None is dropped needlessly. Any order that granted one would break a phase, a group, a firm wish, or a soft wish of higher priority that holds now.

**Dormant wishes**
- The dormant list is exactly the wishes whose owners a lookup finds and whose targets it doesn't, each as often as it was made, by their owners' keys and then as they were listed.
- No wish lapses in silence. If a lookup finds its owner, then it holds, is listed as dropped or dormant, or is between an entry and its own replacement.

**Refusals**
- Entries are refused only for the conflict that's shown: the key really is there twice, both rivals replace that target, or the replacements and attachments form that circle.
- Each link of a firm loop is true of its two entries: it gives their phases, a firm wish about them or an attachment between them.
- No order that keeps the phases and the groups grants all of a firm loop's wishes.
- A registry never holds entries that conflict, and entries that are accepted in one order are never refused in another, or in other batches.
- A refusal changes nothing, and settling the order always ends.

**Removals**
- A removal takes out just the entry that was named, and returns its value. Every other entry keeps its value, and the place and the wishes that it asked for.
- Removing a key that isn't registered returns none and changes nothing.
- Removing keys together hands back the same values, and leaves the same registry, as removing them one by one. A list with no registered key changes nothing.
- The entries that are left never conflict, and all of the rules above hold for them.
- The removed key has no position and isn't in the order, and no dropped wish is its own or aimed at it.
- A removed entry is always accepted again if it asks for the same place and wishes, and nothing else has changed meanwhile. That restores the order and the dropped wishes.

**Lookups**
- An insertion keeps each entry's key, place, wishes and value as they were given, and leaves the other values alone.
- `resolve` and `get` return the key and the value of the entry at the key's position, or none if it has no position.
- `iter` visits exactly the keys of the order, each with the value that `get` finds.
- `waiting_replacements` lists exactly the replacements that have no position, and `waiting_attachments` the attached entries that have none, with the sides and anchors that they named. Both are sorted by key.

**Where the proofs stop.** They cover calls that return or are refused, and don't rule out a panic. The searches for loops of wishes and circles of attachments aren't proved. That they miss none, and that the one shown is a real conflict, is checked on every call, as the next section says. The claims are proved for registries of Ints, but the code never looks inside a value.

## What's checked at run time
A bug in one of these would be a panic, and not a wrong order or a wrong refusal:
- The wishes that were kept form no loop. That rests on the `graph` package's search for loops, and on src/reachability.stet missing no loop, whether it searches for one or rules one out by its levels.
- The links of a firm loop join up, with any phases going from lower to higher. The steps of a circle with attachments join up too. `graph` finds both.
- Once the detours are taken out of a loop with attachments, its wishes still conflict.
- An entry that's found to be present has an anchor that is.
- Indexes are in range, and there are at most 2^30 entries and as many wishes, which is `graph`'s limit.

## What's only tested
- No call panics. That's tried on thousands of small registries, on random ones of up to about 200 entries, and on chains of 20,000.
- A firm loop names no entry twice, and has no detour: a firm wish between two of its entries only ever leads to the next one, unless the loop has attachments and that wish closes no smaller conflict.
- A firm loop shows just the attachments that it rests on: its links conflict by themselves, and wouldn't with any one of those attachments left out.
- The rivals that are shown are the two with the lowest keys.
- `Wish.before`, `Wish.after` and `if_possible` build the wishes that they name, the default phase is 0, and refusals and wishes print as the right sentences.
- An edit through `get` reaches that value and no other.
- Speed. test/limits.sh holds a pipeline and its plug-in to two seconds as a batch of 10,000 and to five as 1,000 single insertions, and removing 1,000 of a tangle of 10,000 to two. It also times drawn pipelines, plug-ins and lists of keys.

Insertions and removals, singly and in batches, with and without attachments, are also compared with a model that tries every possible order, on awkward keys and phases. It shares no logic with the code or the claims.
