// The rules that a layout is proved to keep. They're stated in terms of what a user can read: the
// order, each key's position and the dropped wishes.
import ./layout { Layout }
import ./ranking { Ranking }
import ./requests { EntryWish, Place, Request, Wish, is_registered, is_replaced, wishes_of }

// Whether a wish holds, or asks nothing because an end is absent or the two keys share one place.
pub spec fn is_respected(layout: Layout, owner: Text, wish: Wish) -> Bool {
  own = layout.position(owner) else return true
  other = layout.position(wish.target) else return true
  if own == other { return owner != wish.target }
  match wish.side {
    :before => own < other
    :after => own > other
  }
}

pub spec fn firm_wishes_hold(requests: [Request], layout: Layout) -> Bool {
  every request in requests {
    every wish in request.wishes {
      wish.strength is :soft or is_respected(layout, request.key, wish)
    }
  }
}

// The list has only soft wishes that were made, each as often as it was made, in order of priority.
pub spec fn dropped_list_is_exact(requests: [Request], layout: Layout) -> Bool {
  layout.dropped
    == wishes_of(requests, :soft).filter(made => not is_respected(layout, made.owner, made.wish))
}

// Take any other order that keeps the phases, the groups and the firm wishes. Of the soft wishes
// that only one of the two orders keeps, the one with the highest priority is kept by this one. So
// a dropped wish could only be granted by breaking a phase, a group, a firm wish or an earlier soft
// wish that holds now.
pub spec fn no_wish_is_dropped_needlessly(requests: [Request], layout: Layout) -> Bool {
  every rival: Ranking {
    if is_allowed(requests, layout, rival)
        and disputed(wishes_of(requests, :soft), layout, rival).first() is some(made) {
      is_respected(layout, made.owner, made.wish)
    }
  }
}

pub spec fn disputed(wishes: [EntryWish], layout: Layout, rival: Ranking) -> [EntryWish] {
  wishes.filter(
    made => is_respected(layout, made.owner, made.wish)
      != would_be_respected(layout, rival, made.owner, made.wish)
  )
}

// A rival order moves the entry at each position of the layout to the rank of that position.
pub spec fn would_be_respected(layout: Layout, rival: Ranking, owner: Text, wish: Wish) -> Bool {
  own = layout.position(owner) else return true
  other = layout.position(wish.target) else return true
  if own == other { return owner != wish.target }
  match wish.side {
    :before => rival.of(own) < rival.of(other)
    :after => rival.of(own) > rival.of(other)
  }
}

pub spec fn is_allowed(requests: [Request], layout: Layout, rival: Ranking) -> Bool {
  (every request in requests {
    every wish in request.wishes {
      wish.strength is :soft or would_be_respected(layout, rival, request.key, wish)
    }
  })
    and would_keep_groups(requests, layout, rival)
    and every a in requests {
      every b in requests {
        if a.place is :phase(low) and b.place is :phase(high) and low < high {
          layout.position(a.key) is some(a_at)
            and layout.position(b.key) is some(b_at)
            and rival.of(a_at) < rival.of(b_at)
        }
      }
    }
}

// Each attached entry is on its side of its anchor, and any other entry in the stretch from one to
// the other is attached to something in that stretch. So nothing there is outside the anchor's
// group.
pub spec fn would_keep_groups(requests: [Request], layout: Layout, rival: Ranking) -> Bool {
  (every request in requests {
    if layout.position(request.key) is some(own)
        and anchor_position(layout, request.place) is some(anchor) {
      if request.place is :right_before(_) {
        rival.of(own) < rival.of(anchor)
      } else {
        rival.of(anchor) < rival.of(own)
      }
    }
  })
    and every request in requests {
      every other in requests {
        if layout.position(request.key) is some(own)
            and anchor_position(layout, request.place) is some(anchor)
            and other.place is not :instead_of(_)
            and layout.position(other.key) is some(at)
            and at != anchor
            and rival.is_between(at, own, anchor) {
          anchor_position(layout, other.place) is some(next) and rival.is_between(next, own, anchor)
        }
      }
    }
}

pub spec fn anchor_position(layout: Layout, place: Place) -> Size? {
  match place {
    :right_before(anchor) | :right_after(anchor) => layout.position(anchor)
    :phase(_) | :instead_of(_) => none
  }
}

// The ranking that leaves each entry where it is.
pub spec fn unmoved(layout: Layout) -> Ranking {
  claim every at in 0..layout.order.size { result.of(at) == at }

  Ranking { ranks: range_list(0, layout.order.size) }
}

// All that the entries' places ask of an order, whatever their wishes are.
pub spec fn keeps_places(requests: [Request], layout: Layout) -> Bool {
  places_are_given(requests, layout)
    and originals_are_apart(requests, layout)
    and phases_are_in_order(requests, layout)
    and would_keep_groups(requests, layout, unmoved(layout))
}

pub proof fn fewer_entries_keep_places(all: [Request], fewer: [Request], layout: Layout) {
  require keeps_places(all, layout), every request in fewer { all.has(request) }
  claim keeps_places(fewer, layout)
}

// Whether the entry at `at` is the one at `top`, or is attached to it directly or through others.
pub spec fn is_in_group(requests: [Request], layout: Layout, at: Int, top: Int) -> Bool {
  any chain: Chain { chain.leads(requests, layout, top, at) }
}

// The positions of some entries, each of which is attached to the one before.
pub spec data Chain { positions: [Int] }

pub spec fn Chain.leads(self, requests: [Request], layout: Layout, top: Int, end: Int) -> Bool {
  @positions.first() == top and @positions.last() == end and every step in 1..@positions.size {
    is_attached(requests, layout, @positions[step], @positions[step - 1])
  }
}

pub spec fn is_attached(requests: [Request], layout: Layout, at: Int, anchor_at: Int) -> Bool {
  any request in requests {
    layout.position(request.key) is some(own)
      and own == at
      and anchor_position(layout, request.place) is some(anchor)
      and anchor == anchor_at
  }
}

// An attached entry is on the side that it asked for, and only the anchor's group comes between
// them.
pub spec fn attached_entries_stay_close(requests: [Request], layout: Layout) -> Bool {
  every request in requests {
    if layout.position(request.key) is some(own)
        and anchor_position(layout, request.place) is some(anchor) {
      (if request.place is :right_before(_) { own < anchor } else { anchor < own })
        and every at in min(own, anchor)..max(own, anchor) {
          is_in_group(requests, layout, at, anchor)
        }
    }
  }
}

// An attached entry has its anchor's phase, so a lower phase comes first with all of its groups.
pub spec fn groups_keep_phases(requests: [Request], layout: Layout) -> Bool {
  every a in requests {
    every b in requests {
      if a.place is :phase(low)
          and b.place is :phase(high)
          and low < high
          and layout.position(a.key) is some(a_at)
          and layout.position(b.key) is some(b_at) {
        every first in 0..layout.order.size {
          every second in 0..layout.order.size {
            if is_in_group(requests, layout, first, a_at)
                and is_in_group(requests, layout, second, b_at) {
              first < second
            }
          }
        }
      }
    }
  }
}

// An entry in a phase always has a place. A replacement has its target's, or none while its target
// has none, and an attached entry has one exactly if its anchor does.
pub spec fn places_are_given(requests: [Request], layout: Layout) -> Bool {
  every request in requests {
    match request.place {
      :phase(_) => layout.position(request.key) is not none
      :instead_of(target) => layout.position(request.key) == layout.position(target)
      :right_before(anchor) | :right_after(anchor) =>
        (layout.position(request.key) is none) == (layout.position(anchor) is none)
    }
  }
}

// So a replacement whose target is absent has no place either, and wishes about both lie dormant.
pub spec fn absent_keys_have_no_place(requests: [Request], layout: Layout) -> Bool {
  every key: Text { is_registered(requests, key) or layout.position(key) is none }
}

// No two entries that replace nothing share a place.
pub spec fn originals_are_apart(requests: [Request], layout: Layout) -> Bool {
  every a in requests {
    every b in requests {
      if a.key != b.key and a.place is not :instead_of(_) and b.place is not :instead_of(_) {
        layout.position(a.key) is none or layout.position(a.key) != layout.position(b.key)
      }
    }
  }
}

// Entries that are in phases each have their own place, and one in a lower phase comes first.
pub spec fn phases_are_in_order(requests: [Request], layout: Layout) -> Bool {
  every a in requests {
    every b in requests {
      if a.key != b.key and a.place is :phase(a_phase) and b.place is :phase(b_phase) {
        layout.position(a.key) is some(a_at)
          and layout.position(b.key) is some(b_at)
          and if a_phase < b_phase { a_at < b_at } else { a_at != b_at }
      }
    }
  }
}

// An entry only comes after a sibling with a higher key if its group wasn't free to go sooner. A
// place that a replacement holds takes its turn by the original's key.
pub spec fn keys_settle_ties(requests: [Request], layout: Layout) -> Bool {
  every low in requests {
    every high in requests {
      if low.key < high.key
          and are_siblings(layout, low.place, high.place)
          and layout.position(low.key) is some(low_at)
          and layout.position(high.key) is some(high_at)
          and high_at < low_at {
        is_held_back(requests, layout, low.place, high_at, low_at)
      }
    }
  }
}

// Whether two places are in one phase, or on one side of one anchor.
pub spec fn are_siblings(layout: Layout, a: Place, b: Place) -> Bool {
  match (a, b) {
    (:phase(first), :phase(second)) => first == second
    (:right_before(first), :right_before(second)) | (:right_after(first), :right_after(second)) =>
      layout.position(first) == layout.position(second)
    else => false
  }
}

// Whether a wish makes the group at `at` wait for that of a sibling which isn't ahead of `turn`.
pub spec fn is_held_back(
  requests: [Request],
  layout: Layout,
  place: Place,
  turn: Int,
  at: Int,
) -> Bool {
  any sibling in requests {
    are_siblings(layout, place, sibling.place)
      and layout.position(sibling.key) is some(sibling_at)
      and turn <= sibling_at < at
      and any request in requests {
        any wish in request.wishes {
          orders_groups(requests, layout, request.key, wish, sibling_at, at)
        }
      }
  }
}

// Whether a wish asks for an entry of one group to come before an entry of another.
pub spec fn orders_groups(
  requests: [Request],
  layout: Layout,
  owner: Text,
  wish: Wish,
  first: Int,
  second: Int,
) -> Bool {
  own = layout.position(owner) else return false
  other = layout.position(wish.target) else return false
  match wish.side {
    :before =>
      is_in_group(requests, layout, own, first) and is_in_group(requests, layout, other, second)
    :after =>
      is_in_group(requests, layout, other, first) and is_in_group(requests, layout, own, second)
  }
}

// The order has only registered entries that nothing replaces, and has each at its one position.
pub spec fn order_has_no_extras(requests: [Request], layout: Layout) -> Bool {
  every at, key in layout.order {
    is_registered(requests, key) and not is_replaced(requests, key) and layout.position(key) == at
  }
}

// An entry that has a place is found there in the order, unless it has been replaced.
pub spec fn order_loses_nothing(requests: [Request], layout: Layout) -> Bool {
  every request in requests {
    if layout.position(request.key) is some(at) {
      is_replaced(requests, request.key) or layout.order.get(at) == request.key
    }
  }
}
