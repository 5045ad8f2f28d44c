test "a speed never reads as light's, or as more than it is" (gap: u32, halvings: u8) {
  // Anything from rest to the last float below 1.
  speed = min(1.0 - F64(gap) / 2.0.powi(32 + halvings % 32), 1.0.nextafter(0.0))
  text = speed_text(speed)
  shown = text.trim_suffix("c").to_float() else panic("{text} isn't a speed")
  expect text.starts_with("0.") and shown <= speed and speed - shown < 0.01
}
