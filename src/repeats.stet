// When a request repeats an idempotency key, `database.write` skips its change, and so every test
// in it, and returns the stored response. By then that may show what the caller has lost the right
// to see, or report what's no longer so. A route where that matters ends with `checked`.
import error
import json { Json }
import server/http { Response }
import ./state { State, database }

// Returns the response. If it's a repeat, `check` first compares it with the state as it is now,
// and fails with the route's refusal if it no longer holds.
pub fn checked(take response: Response, check: fn(State, Response) fails error.Error) -> Response {
  if response.is_repeat { check(database.state(), response) }
  response
}

pub fn first_reply<T: Json + Owned>(stored: Response) -> T {
  body = stored.bytes() else panic("a stored response has a body")
  json.decode<T>(body) catch _ { panic("the same route wrote it") }
}

// `shown` is what the caller's GET would reply now.
pub fn require_current<T: Json + Owned + Equal>(stored: Response, shown: T) {
  if first_reply<T>(stored) != shown {
    fail error.conflict(
      "that list is no longer in, so send it under a new key",
      code: "stale_repeat",
    )
  }
}
