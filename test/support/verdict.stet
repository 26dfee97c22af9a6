// How a program in test/ fails. It lets this out of `main`, which logs it and exits with 1.

pub data Wrong { what: Text }

Wrong is Shown {
  fn text(self) -> Text { @what }
}

pub fn check(is_right: Bool, what_is_wrong: Str) {
  if not is_right { fail Wrong { what: what_is_wrong } }
}
