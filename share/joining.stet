import calls

// Whether people can create their own accounts. A second account would be a second allowance, so
// a manager has to invite each of them.
pub const anyone_may_join = false

// The sign-in form respells a domain that isn't ASCII, and won't send any other such address.
pub fn check_address_is_ascii(address: Str) {
  if not address.bytes.all(byte => byte < 128) {
    fail calls.invalid(
      "An address can't have accents or other characters outside ASCII, since signing in wouldn't work.",
      field: "email",
    )
  }
}
