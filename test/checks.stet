// A script can't use `expect`. If one of these fails, its `main` logs the name and exits with 1.

pub data CheckFailed { name: Text }

pub fn check(name: Str, holds: Bool) {
  if not holds { fail CheckFailed { name } }
}
