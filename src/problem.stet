// The reasons why a case can't be assessed.

pub type Problem =
  | unknown_part(Text)
  | repeated_part(Text)
  | contains_itself(List<Text>)  // Each part contains the next, and the last contains the first.
  | too_large

pub Problem is Shown {
  fn text(self) -> Text {
    match self {
      :unknown_part(name) => "\"{name}\" isn't among the parts"
      :repeated_part(name) => "\"{name}\" is among the parts twice"
      :contains_itself(names) => "a part contains itself: {(names + names[..1]).join(" > ")}"
      :too_large => "a quantity or an amount is too large to work out exactly"
    }
  }
}
