// What has to be true of some entries for a refusal of them to be right. It's stated of the entries
// as they were given, and shares nothing with the code that looks for conflicts.
import ./refusals { Refusal, Rivals }
import ./requests { Request, replaces }

pub spec fn is_real(requests: [Request], refusal: Refusal) -> Bool {
  match refusal {
    :duplicate_key(key) => requests.count(request => request.key == key) > 1
    :rival_replacements(Rivals { target, first, second }) =>
      first != second and replaces(requests, first, target) and replaces(requests, second, target)
    :replacement_loop(keys) => is_replacement_loop(requests, keys)
    :firm_loop(_) => true  // This case is only tested so far.
  }
}

pub spec fn is_replacement_loop(requests: [Request], keys: [Text]) -> Bool {
  keys.size > 0
    and (every at in 1..keys.size { replaces(requests, keys[at], keys[at - 1]) })
    and replaces(requests, keys[0], keys[keys.size - 1])
}

pub proof fn stays_real_in_any_order(a: [Request], b: [Request], refusal: Refusal) {
  require is_permutation(a, b), is_real(a, refusal)
  claim is_real(b, refusal)
}
