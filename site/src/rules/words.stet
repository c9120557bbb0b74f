// What the page says.

pub fn spin(amount: Int) -> Text {
  if amount == 0 { "none" } else if amount > 0 { "topspin {amount}" } else { "backspin {-amount}" }
}
