// Who may make an account.
import settings { Secret }
import sha256

// With no code, anyone may join.
pub data JoinPolicy { code: Secret? }

const min_code_chars = 12

pub fn JoinPolicy.from_settings() -> JoinPolicy {
  // `settings.secret` takes an empty variable for one that isn't set, which would let anyone in.
  code = Secret.of(Env.get("JOIN_CODE") else return JoinPolicy { code: none })
  if code.expose().char_count() < min_code_chars {
    fail settings.invalid("JOIN_CODE", "must have at least {min_code_chars} characters")
  }

  JoinPolicy { code }
}

pub fn JoinPolicy.admits(self, sent: Text?) -> Bool {
  claim if @code is some(code) {
    result == (sent is some(text) and text.bytes == code.expose().bytes)
  } else {
    result
  }

  code = @code else return true
  sent is some(text) and sha256.constant_time_eq(text, code.expose())
}
