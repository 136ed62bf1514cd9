// Shows that whatever `conflicts.is_real` calls a conflict rules out every layout that keeps the
// rules, however many other entries there are.
import ../conflicts
import ../layout { Layout }
import ../refusals { Refusal }
import ../requests { Request, have_different_keys }
import ../rules

pub spec fn is_among(given: [Request], all: [Request]) -> Bool {
  every request in given { all.has(request) }
}

// The rules that a layout of these entries has to keep to show that they have no conflict.
pub spec fn is_sound(all: [Request], layout: Layout) -> Bool {
  conflicts.replacements_agree(all)
    and conflicts.attachments_agree(all)
    and rules.firm_wishes_hold(all, layout)
    and rules.keeps_places(all, layout)
}

// Any of a registry's entries would be accepted by themselves.
pub proof fn subset_has_no_conflict(all: [Request], layout: Layout, given: [Request]) {
  require is_sound(all, layout), is_among(given, all), have_different_keys(given)
  claim every refusal: Refusal { not conflicts.is_real(given, refusal) } by {
    refusal_would_be_wrong(all, layout, given, refusal)
  }
}

proof fn refusal_would_be_wrong(
  all: [Request],
  layout: Layout,
  given: [Request],
  refusal: Refusal,
) {
  require is_sound(all, layout), is_among(given, all), have_different_keys(given)
  claim not conflicts.is_real(given, refusal)

  if refusal is :replacement_loop(keys) { prove not conflicts.is_replacement_loop(all, keys) }
  if refusal is :attachment_loop(steps) { prove not conflicts.is_attachment_loop(all, steps) }
  if refusal is :firm_loop(links) and conflicts.is_firm_loop(given, links) {
    rules.fewer_entries_keep_places(all, given, layout)
    prove every link in links {
      if link.reason is :wish(made) { rules.is_respected(layout, made.owner, made.wish) }
    }
  }
}
