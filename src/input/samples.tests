// Finds what a parser says of a good file once a mistake is put in it.
import ./lines { BadInput }

// A good file, and the parser that reads it.
pub data Sample<T> { text: Str, parse: fn(Str) -> T fails BadInput }

// The failure for the sample with one change, as "line: message".
pub fn Sample.refusal(self, from: Str, to: Str) -> Text {
  _ = @parse(@text.replace(from, to)) catch e { return "{e.line else 0}: {e.message}" }
  "accepted"
}
