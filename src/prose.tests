// Reads a report's sentences, for the other tests.

// Returns the text on one line, with one space between its words.
pub fn unwrapped(text: Str) -> Text { text.words().list().join(" ") }
