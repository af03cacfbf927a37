// Stops a script, and names the rule that was broken.
pub fn insist(holds: Bool, rule: Str) {
  if not holds { panic("it isn't true that {rule}") }
}
