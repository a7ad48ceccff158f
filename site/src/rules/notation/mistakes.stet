// How a sequence's text is refused.

// Lines count from 1.
pub data Mistake { line: Size, message: Text }

// A mistake in the line that's being read, whose number the reader adds.
pub data BadLine { message: Text }

pub fn BadLine.new(message: Str) -> BadLine { BadLine { message } }

// A value, and the line to blame for it.
pub data Given<T> { value: T, line: Size }

pub fn Given.mistake(self, message: Str) -> Mistake { Mistake { line: @line, message } }

pub fn quoted(text: Str) -> Text { "“{text.first_bytes(24)}”" }

// Steps count from 1.
pub fn broken_in_step(rule: Str, step: Int) -> Text {
  "{rule} Step {step.with_commas()} breaks that rule."
}
