// How a script says what it found.

pub data Mismatch { what: Text }

pub fn verify(is_right: Bool, what: Str) {
  if not is_right { fail Mismatch { what } }
  Console.print("ok: {what}")
}
