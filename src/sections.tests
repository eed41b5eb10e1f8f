// Returns "accepted", or else the mistake's line and message. A mistake with no line gets 0.
pub fn verdict_of<E>(reading: fn() fails Mistake | E) -> Text {
  reading() catch Mistake { line, message } { return "{line else 0}: {message}" }
  "accepted"
}
