// What a post says.
import unicode

// A form shows the message that follows each `where`.
pub type Title = Text
  where not unicode.trim(it).is_empty() and it.char_count() <= 120,
    "Enter a title of up to 120 characters."

pub type Body = Text
  where not unicode.trim(it).is_empty() and it.char_count() <= 10_000,
    "Write a post of up to 10,000 characters."

// A thread's title is part of its opening post, so that the patrol checks titles too. A reply has
// none.
pub data Wording { title: Title? = none, body: Body }

// One of a post's wordings, as it's saved.
pub data Version { wording: Wording, written_at: Moment }

// A title of other kinds of space is blank too.
expect Title.of("\u{a0}\u{3000}") is none

// Earlier releases saved titles like this, and their threads have to open.
expect Title.of("\u{200b}") is not none
