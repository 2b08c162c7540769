// The rows that the server saves. A form shows the message that follows each `where`.
import time
import ../share/groups { Group }

pub type UserName = Text
  where not it.is_blank() and it.char_count() <= 100, "Enter a name of up to 100 characters."

pub type PlaceName = Text
  where not it.is_blank() and it.char_count() <= 60, "Enter a name of up to 60 characters."

pub type Directions = Text where it.char_count() <= 300, "Keep this to 300 characters."

pub data Habitat { name: PlaceName, directions: Directions, is_closed: Bool }

pub type Spelling = Text
  where not it.is_blank() and it.char_count() <= 80, "Enter a name of up to 80 characters."

// A name that someone has used for a species.
pub data Name {
  spelling: Spelling,
  group: Group? = none,  // This is none until a leader has checked the name.

  // The key of the name that this was merged into, then the one that that was merged into, and so
  // on. The last is what it counts as, and the others are kept for undoing a merge.
  merged_through: List<Text> = [],
}

pub fn Name.merged_into(self) -> Text? { @merged_through.last() }

pub const max_names = 500

// What one person sent. Its author is its sender: both words are in saved rows or in replies, so
// both stay. `names` has the keys of the names as they were written, whatever they've been merged
// into since.
pub data SentList {
  author_id: Text,
  habitat_id: Text,
  day: time.Date,
  names: Set<Text>,
  corrected_by: Text? = none,  // The last leader who changed it, if that wasn't its author.
  party: Text? = none,         // This is none until the list joins or leaves an outing.
} where 1 <= names.size <= max_names

// An outing isn't a row. It's the lists that have this key, so each list is in just one, they all
// have its habitat and day, and it ends with the last of them. `party` tells it from others on that
// day, and is also its address.
pub data OutingKey { habitat_id: Text, day: time.Date, party: Text }

pub OutingKey is Ordered

// A list starts a party under its own id. That stays with the rest if the list leaves.
pub fn SentList.outing(self, id: Str) -> OutingKey {
  OutingKey { habitat_id: @habitat_id, day: @day, party: @party else id }
}

pub type FieldNotes = Text where it.char_count() <= 2_000, "Keep the notes to 2,000 characters."

// The server doesn't know the park's time zone, so this is today in the one that's furthest ahead.
pub fn latest_day(now: Moment) -> time.Date { time.date(now + 14h) }
