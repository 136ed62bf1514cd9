# registry
A keyed registry for menus, filters and processing steps that are contributed by modules that know each other only by name. An entry can ask to come before, after or in place of others, even ones that haven't been registered yet. The order depends only on the entries, and not on when they arrived.

Add it to a program with `stet add PATH/TO/THIS/FOLDER local/registry`.

```stet
import local/registry { Entry, Registry, Wish }

fn main() {
  var menu = Registry<Text>.new()
  menu.insert(Entry { key: "quit", value: "Quit", place: :phase(9) })
  menu.insert(Entry { key: "print", value: "Print", wishes: [Wish.after("save")] })
  menu.insert(Entry { key: "sync", value: "Save online", place: :instead_of("save") })
  menu.insert(Entry { key: "save", value: "Save", wishes: [Wish.after("quit").if_possible()] })

  // Save online, Print, Quit
  for (_, label) in menu.iter() { Console.print(label) }

  // "save" would like to come after "quit"
  for wish in menu.dropped_wishes() { Console.print("{wish}") }
}
```

demo/main.stet is a longer program, which also handles a refusal.

| Call | What it does |
|-|-|
| `insert(entry)` | Adds an entry, or fails with a `Refusal` and changes nothing. |
| `insert_all(entries)` | Adds all of the entries, or none. |
| `get(key)` | Returns the value, which you can edit in place. A replaced key finds its replacement's. |
| `resolve(key)` | Returns the key of the entry that `get` finds. |
| `position(key)` | Returns where that entry is in the order. |
| `order()`, `iter()` | Give the keys in order, or each key with its value. |
| `dropped_wishes()` | Lists the soft wishes that couldn't be kept. |
| `waiting_replacements()` | Lists the replacements whose targets aren't present yet. |

## How the order is settled
1. **Phases** come first, lowest to highest. The default is 0.
2. **Firm wishes** all hold. `Wish.before(key)` means anywhere earlier, and `Wish.after(key)` anywhere later. A wish about an absent key lies dormant.
3. **Soft wishes,** made with `.if_possible()`, are tried in the order of their owners' keys, and then as each entry lists them. One is dropped only if it contradicts the phases, the firm wishes and the soft ones kept so far.
4. **Keys** decide the rest: of the entries that are free to go next, the one whose key has the lowest bytes does.

**A replacement** takes over its target's place: its phase, its wishes, the wishes aimed at it and its turn among the keys. It may add wishes, and may itself be replaced. Until its target is present, it isn't in the order and no lookup finds it.

**A `Refusal`** prints as a sentence, and can be matched:

| Case | Why |
|-|-|
| `:firm_loop(links)` | Firm wishes contradict each other or the phases. Each link names two entries, and the wish or the phases that put them in that order. |
| `:duplicate_key(key)` | The key is taken. |
| `:rival_replacements(rivals)` | Two entries replace the same key. |
| `:replacement_loop(keys)` | Entries replace each other in a circle. |

## Speed
Lookups take constant time, and iteration does no sorting. Each insertion settles the whole order again, so give thousands of entries to `insert_all`. In bench/main.stet, 1,000 entries take about 60 ms one at a time and 5,000 under 2 s, while a batch of 100,000 takes 60 ms. Each soft wish that's caught up in a conflict also costs a search: 10,000 entries with three random soft wishes each take 0.2 s to settle, and 100,000 take 15 s.

## What's proved
The claims are in registry.stet and src/rules.stet. They're checked for registries of Ints, but the code that settles the order never sees a value.
- Every firm wish between present entries holds, including inherited ones, and a lower phase comes first.
- Two registries with the same entries have the same order and dropped wishes, however those entries arrived.
- A replacement has its target's position, or none while the target has none.
- The order has each entry exactly once, apart from those that are replaced or waiting, and has nothing else.
- Every wish that the order breaks is listed as dropped, and every listed wish is broken.
- A refusal changes nothing, and settling the order always ends.

## What's only tested
These are compared with a model that tries every possible order, on thousands of small registries:
- An entry is refused exactly when there's a conflict, and the loop or conflict that's shown is real.
- Entries that are accepted in one order of arrival are accepted in any.
- No soft wish is dropped needlessly, priorities and ties go as described, and dormant wishes move nothing.
- An entry's key, place and wishes reach the proved code as they were given.
- `get`, `resolve`, `iter` and `waiting_replacements` return the right values and keys.

Indexes are checked at run time, and so is the fact that the wishes that were kept form no loop. A bug there would be a panic.
