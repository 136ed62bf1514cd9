// The rules that a layout is proved to keep. They're stated in terms of what a user can read: the
// order, each key's position and the dropped wishes.
import ./layout { Layout }
import ./ranking { Ranking }
import ./requests { EntryWish, Request, Wish, is_registered, is_replaced, wishes_of }

// Whether a wish holds, or asks nothing because an end is absent or the two keys share one place.
pub spec fn is_respected(layout: Layout, owner: Text, wish: Wish) -> Bool {
  own = layout.position(owner) else return true
  other = layout.position(wish.target) else return true
  if own == other { return owner != wish.target }
  match wish.side {
    :before => own < other
    :after => own > other
  }
}

pub spec fn firm_wishes_hold(requests: [Request], layout: Layout) -> Bool {
  every request in requests {
    every wish in request.wishes {
      wish.strength is :soft or is_respected(layout, request.key, wish)
    }
  }
}

pub spec fn broken_wishes_are_listed(requests: [Request], layout: Layout) -> Bool {
  every request in requests {
    every wish in request.wishes {
      is_respected(layout, request.key, wish)
        or any listed in layout.dropped { listed.owner == request.key and listed.wish == wish }
    }
  }
}

pub spec fn listed_wishes_are_broken(layout: Layout) -> Bool {
  every listed in layout.dropped { not is_respected(layout, listed.owner, listed.wish) }
}

// The list has only soft wishes that were made, each as often as it was made, in order of priority.
pub spec fn dropped_list_is_exact(requests: [Request], layout: Layout) -> Bool {
  layout.dropped
    == wishes_of(requests, :soft).filter(made => not is_respected(layout, made.owner, made.wish))
}

// Take any other order that keeps the phases and the firm wishes. Of the soft wishes that only one
// of the two orders keeps, the one with the highest priority is kept by this one. So a dropped wish
// could only be granted by breaking a phase, a firm wish or an earlier soft wish that holds now.
pub spec fn no_wish_is_dropped_needlessly(requests: [Request], layout: Layout) -> Bool {
  every rival: Ranking {
    if is_allowed(requests, layout, rival)
        and disputed(wishes_of(requests, :soft), layout, rival).first() is some(made) {
      is_respected(layout, made.owner, made.wish)
    }
  }
}

pub spec fn disputed(wishes: [EntryWish], layout: Layout, rival: Ranking) -> [EntryWish] {
  wishes.filter(
    made => is_respected(layout, made.owner, made.wish)
      != would_be_respected(layout, rival, made.owner, made.wish)
  )
}

// A rival order moves the entry at each position of the layout to the rank of that position.
pub spec fn would_be_respected(layout: Layout, rival: Ranking, owner: Text, wish: Wish) -> Bool {
  own = layout.position(owner) else return true
  other = layout.position(wish.target) else return true
  if own == other { return owner != wish.target }
  match wish.side {
    :before => rival.of(own) < rival.of(other)
    :after => rival.of(own) > rival.of(other)
  }
}

pub spec fn is_allowed(requests: [Request], layout: Layout, rival: Ranking) -> Bool {
  (every request in requests {
    every wish in request.wishes {
      wish.strength is :soft or would_be_respected(layout, rival, request.key, wish)
    }
  })
    and every a in requests {
      every b in requests {
        if a.place is :phase(low) and b.place is :phase(high) and low < high {
          layout.position(a.key) is some(a_at)
            and layout.position(b.key) is some(b_at)
            and rival.of(a_at) < rival.of(b_at)
        }
      }
    }
}

// An entry in a phase always has a place. A replacement has its target's, or none while its target
// has none, and an attached entry has one exactly if its anchor does.
pub spec fn places_are_given(requests: [Request], layout: Layout) -> Bool {
  every request in requests {
    match request.place {
      :phase(_) => layout.position(request.key) is not none
      :instead_of(target) => layout.position(request.key) == layout.position(target)
      :right_before(anchor) | :right_after(anchor) =>
        (layout.position(request.key) is none) == (layout.position(anchor) is none)
    }
  }
}

// So a replacement whose target is absent has no place either, and wishes about both lie dormant.
pub spec fn absent_keys_have_no_place(requests: [Request], layout: Layout) -> Bool {
  every key: Text { is_registered(requests, key) or layout.position(key) is none }
}

// No two entries that replace nothing share a place, and one in a lower phase comes first.
pub spec fn phases_are_in_order(requests: [Request], layout: Layout) -> Bool {
  every a in requests {
    every b in requests {
      if a.key != b.key and a.place is :phase(a_phase) and b.place is :phase(b_phase) {
        layout.position(a.key) is some(a_at)
          and layout.position(b.key) is some(b_at)
          and if a_phase < b_phase { a_at < b_at } else { a_at != b_at }
      }
    }
  }
}

// Within a phase, an entry only comes after one with a higher key if it wasn't free to go sooner.
// A place that a replacement holds takes its turn by the original's key.
pub spec fn keys_settle_ties(requests: [Request], layout: Layout) -> Bool {
  every low in requests {
    every high in requests {
      if low.key < high.key
          and low.place is :phase(_)
          and low.place == high.place
          and layout.position(low.key) is some(low_at)
          and layout.position(high.key) is some(high_at)
          and high_at < low_at {
        any request in requests {
          any wish in request.wishes { holds_back(layout, request.key, wish, high_at, low_at) }
        }
      }
    }
  }
}

// Whether a wish holds, and makes the entry at `at` wait for one that isn't ahead of `turn`.
pub spec fn holds_back(layout: Layout, owner: Text, wish: Wish, turn: Int, at: Int) -> Bool {
  own = layout.position(owner) else return false
  other = layout.position(wish.target) else return false
  match wish.side {
    :before => other == at and turn <= own < at
    :after => own == at and turn <= other < at
  }
}

// The order has only registered entries that nothing replaces, and has each at its one position.
pub spec fn order_has_no_extras(requests: [Request], layout: Layout) -> Bool {
  every at, key in layout.order {
    is_registered(requests, key) and not is_replaced(requests, key) and layout.position(key) == at
  }
}

// An entry that has a place is found there in the order, unless it has been replaced.
pub spec fn order_loses_nothing(requests: [Request], layout: Layout) -> Bool {
  every request in requests {
    if layout.position(request.key) is some(at) {
      is_replaced(requests, request.key) or layout.order.get(at) == request.key
    }
  }
}
