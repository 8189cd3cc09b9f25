// The code that a server may ask of everyone who signs up.
import settings
import sha256

const min_chars = 16

// Sign-up is open if there's no code.
pub type Door { code: settings.Secret? }

pub fn from_settings() -> Door {
  code = settings.secret("JOIN_CODE")
  is_short = match code {
    some(secret) => secret.expose().char_count() < min_chars
    none => Env.names().has("JOIN_CODE")  // An empty one mustn't leave sign-up open.
  }

  if is_short {
    fail settings.invalid("JOIN_CODE", "it has to have at least {min_chars} characters")
  }

  Door { code }
}

pub fn Door.admits(self, sent: Str?) -> Bool {
  claim if @code is some(code) {
    result == (sent is some(text) and text.bytes == code.expose().bytes)
  } else {
    result
  }

  code = @code else return true
  sent is some(text) and sha256.constant_time_eq(text, code.expose())
}
