// The programs in this folder check an optimized build. The scripts in test/ build and run them.

pub fn check(is_right: Bool, what: Str) {
  if not is_right { panic("{what} is wrong") }
}
