// What has to be true of some entries for a refusal of them to be right. It's stated of the entries
// as they were given, and shares nothing with the code that looks for conflicts.
import ./layout { Layout }
import ./lines { Line }
import ./refusals { Link, Placement, Refusal, Rivals }
import ./requests { Attachment, EntryWish, Place, Request, replaces }
import ./rules

pub spec fn is_real(requests: [Request], refusal: Refusal) -> Bool {
  match refusal {
    :duplicate_key(key) => requests.count(request => request.key == key) > 1
    :rival_replacements(Rivals { target, first, second }) =>
      first != second and replaces(requests, first, target) and replaces(requests, second, target)
    :replacement_loop(keys) => is_replacement_loop(requests, keys)
    :attachment_loop(steps) => is_attachment_loop(requests, steps)
    :firm_loop(links) => is_firm_loop(requests, links)
  }
}

pub spec fn is_replacement_loop(requests: [Request], keys: [Text]) -> Bool {
  keys.size > 0
    and (every at in 1..keys.size { replaces(requests, keys[at], keys[at - 1]) })
    and replaces(requests, keys[0], keys[keys.size - 1])
}

pub spec fn is_attachment_loop(requests: [Request], steps: [Placement]) -> Bool {
  is_circle(requests, steps)
    and any step in steps { step.place is :right_before(_) | :right_after(_) }
}

pub spec fn is_circle(requests: [Request], steps: [Placement]) -> Bool {
  steps.size > 0
    and (every step in steps {
      any request in requests { request.key == step.key and request.place == step.place }
    })
    and (every at in 1..steps.size { names(steps[at - 1].place, steps[at].key) })
    and names(steps[steps.size - 1].place, steps[0].key)
}

spec fn names(place: Place, key: Text) -> Bool {
  place == :instead_of(key) or place == :right_before(key) or place == :right_after(key)
}

pub spec fn attachments_agree(requests: [Request]) -> Bool {
  every steps: List<Placement> { not is_attachment_loop(requests, steps) }
}

// Any list of keys, however long.
pub spec data Ring { keys: [Text] }

// No two entries replace the same key, and no replacements form a loop.
pub spec fn replacements_agree(requests: [Request]) -> Bool {
  (every a in requests {
    every b in requests {
      if a.place is :instead_of(_) and a.place == b.place { a.key == b.key }
    }
  }) and every ring: Ring { not is_replacement_loop(requests, ring.keys) }
}

// A loop that follows an attachment needn't be a conflict, since a wish may agree with it. So this
// also says that no way to lay the entries out would grant all of the wishes that are shown.
pub spec fn is_firm_loop(requests: [Request], links: [Link]) -> Bool {
  links.size > 0
    and (every link in links { is_forced(requests, link) })
    and (every at in 1..links.size { links[at - 1].later == links[at].earlier })
    and links[links.size - 1].later == links[0].earlier
    and every layout: Layout {
      if rules.keeps_places(requests, layout) { has_all_but_breaks_one(layout, links) }
    }
}

// Every entry of the loop is present, and one of its wishes doesn't hold.
pub spec fn has_all_but_breaks_one(layout: Layout, links: [Link]) -> Bool {
  (every link in links { layout.position(link.earlier) is not none }) and any link in links {
    link.reason is :wish(made) and not rules.is_respected(layout, made.owner, made.wish)
  }
}

// Both of a link's ends hold their places, and its reason is really about them.
pub spec fn is_forced(requests: [Request], link: Link) -> Bool {
  any earlier: Line {
    any later: Line { is_forced_between(requests, link, earlier, later) }
  }
}

pub spec fn is_forced_between(requests: [Request], link: Link, earlier: Line, later: Line) -> Bool {
  earlier.is_in(requests)
    and earlier.keys.last() == link.earlier
    and later.is_in(requests)
    and later.keys.last() == link.later
    and match link.reason {
      :phases(low, high) =>
        low < high and earlier.place == :phase(low) and later.place == :phase(high)
      :attachment(attachment) =>
        ties(attachment, earlier, later) or ties(attachment, later, earlier)
      :wish(made) => is_firm_wish(requests, made) and asks_for(made, earlier, later)
    }
}

spec fn ties(attachment: Attachment, attached: Line, anchor: Line) -> Bool {
  attached.keys.first() == attachment.key
    and anchor.keys.has(attachment.anchor)
    and match attachment.side {
      :before => attached.place == :right_before(attachment.anchor)
      :after => attached.place == :right_after(attachment.anchor)
    }
}

pub spec fn is_firm_wish(requests: [Request], made: EntryWish) -> Bool {
  made.wish.strength is :firm
    and any request in requests { request.key == made.owner and request.wishes.has(made.wish) }
}

// A wish between an entry and its own replacement asks for nothing.
spec fn asks_for(made: EntryWish, earlier: Line, later: Line) -> Bool {
  (earlier.keys.last() != later.keys.last() or made.owner == made.wish.target)
    and match made.wish.side {
      :before => earlier.keys.has(made.owner) and later.keys.has(made.wish.target)
      :after => earlier.keys.has(made.wish.target) and later.keys.has(made.owner)
    }
}

pub proof fn stays_real_in_any_order(a: [Request], b: [Request], refusal: Refusal) {
  require is_permutation(a, b), is_real(a, refusal)
  claim is_real(b, refusal)

  prove every line: Line {
    if line.is_in(a) { line.is_in(b) }
  }

  prove every layout: Layout {
    if rules.keeps_places(b, layout) { rules.keeps_places(a, layout) }
  } by {
    rules.fewer_entries_keep_places(b, a, layout)
  }
}
