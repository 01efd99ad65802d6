// An entry on the style sheet.

// `text` is SPELLINGS: DECISION, as the publisher sent it.
pub data Entry { number: Int, text: Text }

// What an editor is sent.
pub fn Entry.line(self) -> Text { "ruling {@number} {@text}\n" }
