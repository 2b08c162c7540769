// The rows that the server saves. A form shows the message that follows each `where`.
import ../share/groups { Group }

pub type UserName = Text
  where not it.is_blank() and it.char_count() <= 100, "Enter a name of up to 100 characters."

pub type PlaceName = Text
  where not it.is_blank() and it.char_count() <= 60, "Enter a name of up to 60 characters."

pub type Directions = Text where it.char_count() <= 300, "Keep this to 300 characters."

pub data Habitat { name: PlaceName, directions: Directions, is_closed: Bool }

pub type Spelling = Text
  where not it.is_blank() and it.char_count() <= 80, "Enter a name of up to 80 characters."

// A name that someone has used for a species.
pub data Name {
  spelling: Spelling,
  group: Group? = none,  // This is none until a leader has checked the name.

  // The key of the name that this was merged into, then the one that that was merged into, and so
  // on. The last is what it counts as, and the others are kept for undoing a merge.
  merged_through: List<Text> = [],
}

pub fn Name.merged_into(self) -> Text? { @merged_through.last() }
