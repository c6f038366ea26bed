// Every reason for which a fragment can be turned away.

pub type Rejection = no_byte_order_mark | truncated | trailing_bytes

Rejection is Shown {
  fn text(self) -> Text {
    match self {
      :no_byte_order_mark => "the fragment doesn't begin with a byte order mark"
      :truncated => "the fragment is cut short"
      :trailing_bytes => "the fragment is longer than its header says"
    }
  }
}
