// Estimates for the gaps that items leave, such as the days that haven't been billed yet.

part of recut

// Says which number doesn't fit in an Int.
pub type EstimateTooLarge = basis_total(Int)  // That of the gap that starts at this position.

EstimateTooLarge is Shown {
  fn text(self) -> Text {
    match self {
      :basis_total(start) => "the basis total of the gap from {start} doesn't fit in an Int"
    }
  }
}
