import registry { Attachment, Entry, Place, Registry, Wish }

// An entry whose value is its key in capitals.
pub fn entry(key: Str, wishes: [Wish] = [], phase: Int = 0) -> Entry<Text> {
  Entry { key, value: key.upper_ascii(), place: :phase(phase), wishes }
}

pub fn replacement(key: Str, target: Str, wishes: [Wish] = []) -> Entry<Text> {
  Entry { ..entry(key, wishes), place: :instead_of(target) }
}

pub fn right_before(key: Str, anchor: Str, wishes: [Wish] = []) -> Entry<Text> {
  Entry { ..entry(key, wishes), place: :right_before(anchor) }
}

pub fn right_after(key: Str, anchor: Str, wishes: [Wish] = []) -> Entry<Text> {
  Entry { ..entry(key, wishes), place: :right_after(anchor) }
}

pub fn place_of(attachment: Attachment) -> Place {
  match attachment.side {
    :before => :right_before(attachment.anchor)
    :after => :right_after(attachment.anchor)
  }
}

// Inserts the entries one at a time.
pub fn registry_of(entries: [Entry<Text>]) -> Registry<Text> {
  var built = Registry<Text>.new()
  for each_entry in entries { built.insert(each_entry) }
  built
}

pub fn order_of(entries: [Entry<Text>]) -> Text { registry_of(entries).order().join(" ") }

pub fn refusal_of(entries: [Entry<Text>]) -> Text {
  _ = registry_of(entries) catch refusal { return "{refusal}" }
  "accepted"
}

// These three give one of a registry's lists as sentences.
pub fn dropped_in(menu: Registry<Text>) -> List<Text> {
  menu.dropped_wishes().map(wish => "{wish}")
}

pub fn dormant_in(menu: Registry<Text>) -> List<Text> {
  menu.dormant_wishes().map(wish => "{wish}")
}

pub fn waiting_attachments_in(menu: Registry<Text>) -> List<Text> {
  menu.waiting_attachments().map(attachment => "{attachment}")
}
