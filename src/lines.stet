// What the input files have in common: lines of words, with comments.

// A mistake in something that the user wrote.
pub data Mistake { message: Text }

pub fn refuse(message: Str) -> never { fail Mistake { message } }

const name_characters =
  ascii_set_where(c => c is 'a'..='z' | 'A'..='Z' | '0'..='9' | '_' | '-' | '.')

// Checks the name of a turbine or a sensor, which has to fit in files, questions and answers.
pub fn parse_name(word: Str) -> Text {
  if word.is_empty() or word.starts_with("-") or not word.bytes.all(c => name_characters.has(c)) {
    refuse("'{word}' isn't a name: use letters, digits, _, . and -, and don't start with -")
  }

  word
}

// Passes on the words of each line that has any, and adds the line's number to a mistake.
// LF, CR LF and a bare CR each end one line.
pub fn each_line(text: Str, handle: fn([Str]) fails Mistake) {
  plain = text.trim_prefix("\u{feff}").replace("\r\n", "\n").replace("\r", "\n")
  for index, line in plain.lines() {
    (content, _) = line.cut('#')
    words = content.words().list()
    if words.is_empty() { continue }
    handle(words) catch mistake { refuse("line {index + 1}: {mistake.message}") }
  }
}

// Reads words such as "power=12" as a map from each sensor's name to the text after its "=".
pub fn parse_sensors(words: [Str]) -> Map<Text, Text> {
  var sensors = Map<Text, Text>()
  for word in words {
    (name, some(text)) = word.cut('=') else refuse("expected SENSOR=..., but found '{word}'")
    if sensors.has(name) { refuse("{name} is given twice") }
    sensors[parse_name(name)] = text
  }

  sensors
}
