// A request that repeats an idempotency key skips its change, and so every test in it. A route uses
// these to see whether the stored response still holds, before it sends that again.
import error
import json { Json }
import server/http { Response }

pub fn first_reply<T: Json + Owned>(stored: Response) -> T {
  body = stored.bytes() else panic("a stored response has a body")
  json.decode<T>(body) catch _ { panic("the same route wrote it") }
}

// `shown` is what the caller's GET would reply now.
pub fn require_current<T: Json + Owned + Equal>(stored: Response, shown: T) {
  if first_reply<T>(stored) != shown {
    fail error.conflict(
      "that list is no longer in, so send it under a new key",
      code: "stale_repeat",
    )
  }
}
