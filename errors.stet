// Why a call was refused.
import ./versions { VersionId }

pub type Error =
  | missing(Text)
  // The call needs more blocks than there would be with everything dropped that can be remade.
  | full(Shortage)
  // A recipe names a version that has gone, because no name or recipe needed it.
  | unknown_input(VersionId)
  // The call would have lost an original.
  | is_original(Text)

pub data Shortage { needed_blocks: Int, available_blocks: Int }

Error is Shown {
  fn text(self) -> Text {
    match self {
      :missing(name) => "there is no file named {name}"
      :full(shortage) =>
        "the disk is full: {shortage.needed_blocks.with_noun("block", "blocks")} needed, "
          + "{shortage.available_blocks} available"
      :unknown_input(id) => "the recipe's input, {id}, no longer exists"
      :is_original(name) => "{name} is an original, which can't be made again"
    }
  }
}
