// Why a paste can't be read, or a label can't be written.
pub type Refusal =
  // There's no text, or none but a country's name.
  | empty
  // No template has this code.
  | no_template(Text)

Refusal is Shown {
  fn text(self) -> Text {
    match self {
      :empty => "there's no address"
      :no_template(code) => "there's no template for {code}"
    }
  }
}
