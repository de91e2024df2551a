// Why a call was refused.

pub type Error =
  | missing(Text)
  // The call needs more blocks than there would be with everything dropped that can be remade.
  | full(Shortage)

pub data Shortage { needed_blocks: Int, available_blocks: Int }

Error is Shown {
  fn text(self) -> Text {
    match self {
      :missing(name) => "there is no file named {name}"
      :full(shortage) =>
        "the disk is full: {shortage.needed_blocks.with_noun("block", "blocks")} needed, "
          + "{shortage.available_blocks} available"
    }
  }
}
