// What a script fails with when an answer isn't what it should be.
pub data Wrong { what: Text }

pub Wrong is Shown {
  fn text(self) -> Text { @what }
}
