// What the commands tell their user, and how they end.
import io
import printf
import system
import ./names { Name }
import ./turns

// From best to worst. A command that handles many masters ends with the worst of their outcomes.
pub table Outcome | exit_code: u8 {
  fine            | 0
  needs_attention | 1
  failed          | 2
}

pub fn Outcome.or_worse(self, other: Outcome) -> Outcome {
  if other.exit_code > @exit_code { other } else { self }
}

pub fn line(name: Name, text: Str) { turns.print(printf.replace_control_chars("{name}: {text}")) }

pub fn lines(name: Name, texts: [Text]) {
  for text in texts { line(name, text) }
}

pub fn totals(checked: Int, sound: Int) -> Text {
  "{checked.with_noun("master", "masters")} checked, {sound.with_commas()} sound"
}

expect totals(1200, 1199) == "1,200 masters checked, 1,199 sound"

pub fn failure(error: io.Error) -> Outcome {
  Log.line("recaption: {error}")
  :failed
}

// An empty folder is what a disk looks like when it isn't mounted.
pub fn no_masters() -> Outcome {
  Log.line("recaption: no masters were found")
  :failed
}

pub fn overlap() -> Outcome {
  Log.line("recaption: a spare has to be apart from the collection, so that it never changes")
  :failed
}

// Why a command left a master alone.
pub table Refusal | message: Str {
  damaged         | "it's damaged, so run repair first"
  unrecorded      | "it has no record, so run enroll first"
  changed_outside | "another program changed its caption, so run repair first"
  last_revision   | "its caption's revision can't go any higher"
}

pub fn refusal(name: Name, reason: Refusal) -> Outcome {
  Log.line("recaption: {system.unquoted_line(name)}: {system.unquoted_line(reason.message)}")
  :needs_attention
}

// Another program may have written the caption, so a terminal isn't given its control characters.
pub fn for_terminal(text: [u8]) -> Text {
  text.utf8_lossy().split('\n').map(part => printf.replace_control_chars(part)).join("\n")
}

expect for_terminal("Delft\n\u{1b}[2J") == "Delft\n\u{fffd}[2J"
