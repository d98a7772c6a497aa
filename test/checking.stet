// What the scripts beside this share. It has no `main`, so it isn't run as one of them.

pub fn check(found: Str, expected: Str) {
  if found != expected { panic("found {found}, but expected {expected}") }
}
