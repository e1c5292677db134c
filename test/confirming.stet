// Lets the scripts here check an answer.

pub fn confirm<T: Equal + Shown>(what: Str, actual: T, expected: T) {
  if actual != expected { panic("{what}: expected {expected}, but got {actual}") }
}
