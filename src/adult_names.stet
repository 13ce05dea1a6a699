// What an adult may be called.
import calls
import json
import unicode
import ./state
import ./typed_text { shows_nothing }

pub type UserName = state.UserName

// A `where` can't take its message from a constant, so this takes it from UserName's.
const refusal: Text = json.decode<UserName>(`""`) catch error { Text(error.reason) }

// UserName can't rule out a name that shows nothing, since an earlier release may have saved one.
fn allowed(name: Str, field: Str?) -> UserName {
  if not shows_nothing(name) and UserName.of(name) is some(fitting) { return fitting }
  fail calls.invalid(refusal, field: field)
}

// Joining and inviting keep the name as it was typed.
pub fn check_new(name: UserName) { _ = allowed(name, field: "name") }

// A change of name drops the spaces around it, but keeps those inside.
pub fn read_changed(typed: Str) -> UserName { allowed(unicode.trim(typed), field: none) }
