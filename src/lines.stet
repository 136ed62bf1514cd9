// Defines, for claims, who holds each entry's place.
import ./requests { Place, Request, is_replaced, replaces }

// The keys that share one place in the order: an entry that replaces nothing, then its replacement,
// and so on. The last of them holds the place, and the first gives it its phase or its anchor.
pub spec data Line { keys: [Text], place: Place }

pub spec fn Line.is_in(self, requests: [Request]) -> Bool {
  @keys.size > 0
    and @place is not :instead_of(_)
    and (any request in requests { request.key == @keys[0] and request.place == @place })
    and (every at in 1..@keys.size { replaces(requests, @keys[at], @keys[at - 1]) })
    and not is_replaced(requests, @keys[@keys.size - 1])
}
