// Judges a refusal by the model: the conflict that it shows has to be real, with nothing to spare.
import registry { Attachment, Entry, EntryWish, Link, Refusal, Rivals, Wish }
import ./helpers { place_of }
import ./model { Model }

fn is_forced(model: Model, link: Link) -> Bool {
  match link.reason {
    :wish(wish) => model.wishes(:firm).has(wish) and model.ends(wish) == (link.earlier, link.later)
    :phases(low, high) =>
      low < high and model.phase(link.earlier) == low and model.phase(link.later) == high
    :attachment(attachment) => {
      ends = [model.holder(attachment.key), model.holder(attachment.anchor)]
      model.entries.any(each => each.key == attachment.key and each.place == place_of(attachment))
        and ends.has(link.earlier)
        and ends.has(link.later)
        and link.earlier != link.later
    }
  }
}

fn wish_of(link: Link) -> EntryWish? {
  if link.reason is :wish(made) { made } else { none }
}

// The entries that some links name, with nothing to order them but those links.
fn only_what_is_shown(model: Model, links: [Link]) -> Model {
  keys = Set.of(links.flat_map(link => [link.earlier, link.later])).keys()
  var entries = Map.of(keys, key => (key, Entry { key, value: key }))
  for link in links {
    match link.reason {
      :wish(_) | :phases(_, _) => entries[link.earlier].wishes.push(Wish.before(link.later))
      :attachment(attachment) => {
        key = model.holder(attachment.key) else panic("it's present")
        anchor = model.holder(attachment.anchor) else panic("it's present")
        entries[key].place = place_of(Attachment { ..attachment, anchor })
      }
    }
  }

  Model { entries: entries.values() }
}

pub fn expect_real_conflict(model: Model, refusal: Refusal) {
  match refusal {
    :duplicate_key(key) => expect model.entries.count(each => each.key == key) > 1
    :firm_loop(links) => {
      expect not links.is_empty() and links.all(link => is_forced(model, link))
      expect Set.of(links.map(link => link.earlier)).size == links.size
      for at, link in links { expect link.later == links[(at + 1) % links.size].earlier }
      expect model.shortcuts(links) == []

      shown = only_what_is_shown(model, links)
      expect not shown.can_grant(shown.wishes(:firm))
      expect not model.can_grant(links.filter_map(link => wish_of(link)))
      for at, link in links {
        if link.reason is :attachment(_) {
          rest = only_what_is_shown(model, links[..at] + links[at + 1..])
          expect rest.can_grant(rest.wishes(:firm))
        }
      }
    }
    :rival_replacements(Rivals { target, first, second }) => {
      rivals = model.entries.filter(each => each.place == :instead_of(target))
      expect rivals.map(rival => rival.key).sorted().first_items(2) == [first, second]
    }
    :replacement_loop(line) => {
      expect not line.is_empty()
      for at, key in line { expect model.replacement(key) == line[(at + 1) % line.size] }
    }
    :attachment_loop(steps) => {
      expect steps.any(step => step.place is :right_before(_) | :right_after(_))
      expect Set.of(steps.map(step => step.key)).size == steps.size
      for at, step in steps {
        expect model.entries.any(each => each.key == step.key and each.place == step.place)
        expect model.named_by(step.key) == steps[(at + 1) % steps.size].key
      }
    }
  }
}
