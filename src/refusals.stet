// Why an insertion was refused, as data and in words.
import ./requests { Attachment, EntryWish, Place }

pub type Refusal =
  | duplicate_key(Text)
  // Each link's `later` is the next one's `earlier`, and the last link leads back to the first.
  | firm_loop(List<Link>)
  | rival_replacements(Rivals)
  // Each key is replaced by the next, and the last by the first.
  | replacement_loop(List<Text>)
  // Each entry is attached to or replaces the next, and the last the first. At least one is
  // attached.
  | attachment_loop(List<Placement>)

// An entry's key, and the place that it asked for.
pub data Placement { key: Text, place: Place }

// Two entries that replace the same target, in the order of their keys.
pub data Rivals { target: Text, first: Text, second: Text }

// One step of a loop: an entry that has to come before another, and why. An attachment holds its
// two entries together, so a loop may follow it either way: its `earlier` is just the one reached
// first.
pub data Link { earlier: Text, later: Text, reason: Reason }

// The phases are those of the earlier entry and of the later one.
pub type Reason = wish(EntryWish) | phases(Int, Int) | attachment(Attachment)

Refusal is Shown {
  fn text(self) -> Text {
    match self {
      :duplicate_key(key) => "\"{key}\" is already registered"
      :firm_loop(links) => "firm wishes form a loop: {links.map(link => "{link}").join(", ")}"
      :rival_replacements(Rivals { target, first, second }) =>
        "\"{first}\" and \"{second}\" both replace \"{target}\""
      :replacement_loop(keys) => {
        round_trip = (keys + keys.first_items(1)).map(key => "\"{key}\"")
        "replacements form a loop: {round_trip.join(" replaced by ")}"
      }
      :attachment_loop(steps) => "attachments form a loop: {steps.map(step => "{step}").join(", ")}"
    }
  }
}

Placement is Shown {
  fn text(self) -> Text {
    match @place {
      :phase(phase) => "\"{@key}\" is in phase {phase}"
      :instead_of(target) => "\"{@key}\" replaces \"{target}\""
      :right_before(anchor) => "{Attachment { key: @key, side: :before, anchor }}"
      :right_after(anchor) => "{Attachment { key: @key, side: :after, anchor }}"
    }
  }
}

Link is Shown {
  fn text(self) -> Text {
    why = match @reason {
      :wish(wish) => "{wish}"
      :phases(earlier, later) => "phase {earlier} comes before phase {later}"
      :attachment(attachment) => "{attachment}"
    }

    "{@earlier} -> {@later} ({why})"
  }
}
