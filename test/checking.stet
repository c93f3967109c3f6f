// How the programs in this folder report a wrong answer. It has no main, so it isn't a script.

pub data Mismatch { what: Text }

pub fn check(is_right: Bool, what: Str) {
  if not is_right { fail Mismatch { what } }
}
