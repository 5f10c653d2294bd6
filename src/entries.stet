// Says which entry of a shop or of stock was refused.
import json

// Words a refusal, beginning with its place in the JSON, or in settings that were built in code.
pub fn refusal(place: Str, reason: Str) -> Text { "\"{place}\": {reason}" }

// An entry that was refused as JSON was read. `path` is the way down to it, such as
// leeds.mug.due[0].at, with each name in full.
pub data BadEntry { path: Text, line: Int? = none, reason: Text }

pub BadEntry is Shown {
  fn text(self) -> Text {
    on_line = if @line is some(number) { ", line {number}" } else { "" }
    refusal("{@path}{on_line}", @reason)
  }
}

// Returns none if the fault is in the text as a whole. A json.Error won't do by itself, since it
// prints `*` for a name, and its path cuts long names short and leaves JSON's escapes in them.
pub fn BadEntry.find(source: [u8], error: json.Error) -> BadEntry? {
  if error.cause is :not_json | :too_large | :too_deep { return none }
  var steps = steps_to(source, try error.offset)

  // A field that's missing has no offset of its own, so this is its object's.
  if error.cause is :missing {
    steps.push(:name(error.path.cut_last('.').1 else error.path))
  }

  if steps.is_empty() { return none }
  BadEntry {
    path: steps.map(step => step.text()).join("").trim_prefix("."),
    line: line_of(error),
    reason: "{error.reason}",
  }
}

// Returns the line that json's own message gives, if it gives one. A json.Error has no field for
// that, and only shows it at the end of its path for logs, as in "*.*.on_hand, line 7". Counting
// lines up to its offset would give a line to refusals that have none, or that say it already.
fn line_of(error: json.Error) -> Int? { error.logged_path().cut_text(", line ").1?.to_int() }

type Step = name(Text) | index(Int)

fn Step.text(self) -> Text {
  match self {
    :name(name) => ".{name}"
    :index(index) => "[{index}]"
  }
}

// Returns a step for each object and list that `offset` is in. `source` has to be JSON.
fn steps_to(source: [u8], offset: Size) -> List<Step> {
  var steps = List<Step>(), at = 0
  while at < offset {
    var end = at + 1
    match source[at] {
      '{' => steps.push(:name(""))
      '[' => steps.push(:index(0))
      '}' | ']' => _ = steps.pop()
      ',' => if steps.last() is some(:index(index)) { steps[steps.size - 1] = :index(index + 1) }
      '"' => {
        end = string_end(source, at)
        if source[end..].trim_start().starts_with(":") {
          name = json.unquote(source[at..end].utf8_lossy()) else panic("it's a JSON string")
          steps[steps.size - 1] = :name(name)
        }
      }
      else => {}
    }

    at = end
  }

  steps
}

// Returns the position after the quote that closes a string.
fn string_end(source: [u8], start: Size) -> Size {
  var at = start + 1
  while source[at] != '"' {
    at += if source[at] == '\\' { 2 } else { 1 }
  }

  at + 1
}
