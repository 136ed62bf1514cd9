// Shows that whatever `conflicts.is_real` calls a conflict rules out every layout that keeps the
// rules, however many other entries there are.
import ../conflicts
import ../layout { Layout }
import ../lines { Line }
import ../refusals { Link, Refusal }
import ../requests { Request, have_different_keys, replaces }
import ../rules

pub spec fn is_among(given: [Request], all: [Request]) -> Bool {
  every request in given { all.has(request) }
}

spec fn is_sound(all: [Request], layout: Layout) -> Bool {
  conflicts.replacements_agree(all)
    and rules.firm_wishes_hold(all, layout)
    and rules.places_are_given(all, layout)
    and rules.phases_are_in_order(all, layout)
}

pub proof fn orderable_entries_have_no_conflict(
  all: [Request],
  layout: Layout,
  given: [Request],
  refusal: Refusal,
) {
  require is_sound(all, layout), is_among(given, all), have_different_keys(given)
  claim not conflicts.is_real(given, refusal)

  if refusal is :replacement_loop(keys) { prove not conflicts.is_replacement_loop(all, keys) }
  if refusal is :firm_loop(links) and conflicts.is_firm_loop(given, links) {
    prove every link in links { goes_forward(layout, link) } by {
      forced_link_goes_forward(all, layout, given, link)
    }

    chain_goes_forward(layout, links, links.size - 1)
  }
}

spec fn comes_before(layout: Layout, earlier: Text, later: Text) -> Bool {
  layout.position(earlier) is some(low) and layout.position(later) is some(high) and low < high
}

spec fn goes_forward(layout: Layout, link: Link) -> Bool {
  comes_before(layout, link.earlier, link.later)
}

proof fn chain_goes_forward(layout: Layout, links: [Link], last: Int) {
  require 0 <= last < links.size, every link in links { goes_forward(layout, link) }
  require every at in 1..links.size { links[at - 1].later == links[at].earlier }
  claim comes_before(layout, links[0].earlier, links[last].later)

  if last > 0 { chain_goes_forward(layout, links, last - 1) }
}

proof fn forced_link_goes_forward(all: [Request], layout: Layout, given: [Request], link: Link) {
  require is_sound(all, layout), is_among(given, all), have_different_keys(given)
  require conflicts.is_forced(given, link)
  claim goes_forward(layout, link)

  prove every earlier: Line {
    every later: Line {
      if conflicts.is_forced_between(given, link, earlier, later) { goes_forward(layout, link) }
    }
  } by {
    line_shares_position(all, layout, given, earlier)
    line_shares_position(all, layout, given, later)
    if earlier.keys[0] == later.keys[0] { original_has_one_line(all, given, earlier, later) }
  }
}

proof fn line_shares_position(all: [Request], layout: Layout, given: [Request], line: Line) {
  require rules.places_are_given(all, layout), is_among(given, all), line.is_in(given)
  claim layout.position(line.keys[0]) is not none
  claim every key in line.keys { layout.position(key) == layout.position(line.keys[0]) }
}

proof fn original_has_one_line(all: [Request], given: [Request], a: Line, b: Line) {
  require conflicts.replacements_agree(all), is_among(given, all)
  require a.is_in(given), b.is_in(given), a.keys[0] == b.keys[0]
  claim a.keys.last() == b.keys.last()

  prove every at in 0..min(a.keys.size, b.keys.size) { a.keys[at] == b.keys[at] }
}
