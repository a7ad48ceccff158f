// How a sequence's text is refused.

// Lines count from 1.
pub data Mistake { line: Size, message: Text }

// A mistake in the line that's being read, whose number the reader adds.
pub data BadLine { message: Text }

pub fn BadLine.new(message: Str) -> BadLine { BadLine { message } }

// A value, and the line to blame for it.
pub data Given<T> { value: T, line: Size }

pub fn quoted(text: Str) -> Text { "“{text.first_bytes(24)}”" }
