// Why a call was refused.
import ./fingerprint { Fingerprint }
import ./versions { VersionId }

pub type Error =
  | missing(Text)
  // The call needs more blocks than there would be with everything dropped that can be remade.
  | full(Shortage)
  // A recipe names a version that has gone, because no name or recipe needed it.
  | unknown_input(VersionId)
  // The call would have lost an original.
  | is_original(Text)
  // Only an original can be edited in part, since a recipe says what the whole of a file is.
  | not_original(Text)
  // An edit would start beyond the end of its file, which has this size.
  | past_end(Size)
  // A recipe didn't make what it made the first time. It may be an input's recipe.
  | mismatch(Mismatch)
  // A refresh would have to bring this file up to date before itself.
  | circle(Text)

pub data Shortage { needed_blocks: Int, available_blocks: Int }
pub data Mismatch { version: VersionId, command: Text, recorded: Fingerprint, rebuilt: Fingerprint }

Error is Shown {
  fn text(self) -> Text {
    match self {
      :missing(name) => "there is no file named {name}"
      :full(shortage) =>
        "the disk is full: {shortage.needed_blocks.with_noun("block", "blocks")} needed, "
          + "{shortage.available_blocks.with_commas()} available"
      :unknown_input(id) => "the recipe's input, {id}, no longer exists"
      :is_original(name) => "{name} is an original, which can't be made again"
      :not_original(name) => "{name} is made by a recipe, so it can only be replaced as a whole"
      :past_end(size) =>
        "the edit starts past the end of a file of {size.with_noun("byte", "bytes")}"
      :mismatch(wrong) =>
        "\"{wrong.command}\" rebuilt {wrong.version} as {wrong.rebuilt}, not {wrong.recorded}"
      :circle(name) => "{name} would have to be brought up to date before itself"
    }
  }
}
