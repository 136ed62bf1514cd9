// Why an insertion was refused, as data and in words.

pub type Refusal = duplicate_key(Text)

Refusal is Shown {
  fn text(self) -> Text {
    match self {
      :duplicate_key(key) => "\"{key}\" is already registered"
    }
  }
}
