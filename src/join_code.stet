// The code that closes sign-up to strangers. Its text never leaves this module.
import settings
import sha256

const min_characters = 16

pub type JoinCode { secret: settings.Secret }

// Returns none if JOIN_CODE isn't set, or is empty.
pub fn from_settings() -> JoinCode? {
  secret = try settings.secret("JOIN_CODE")
  if secret.expose().char_count() < min_characters {
    fail settings.invalid("JOIN_CODE", "must have at least {min_characters} characters")
  }

  JoinCode { secret }
}

pub fn JoinCode.matches(self, sent: Str) -> Bool {
  claim result == (sent.bytes == @secret.expose().bytes)

  // The time that this takes doesn't tell a guesser how much they had right.
  sha256.constant_time_eq(sent, @secret.expose())
}
