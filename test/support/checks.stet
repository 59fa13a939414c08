// What a script uses in place of `expect`, which only tests have.

pub fn ensure(holds: Bool, rule: Str) {
  if not holds { panic("broken: {rule}") }
}
