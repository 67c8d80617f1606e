// Lets a test read the report's words, however its columns are lined up.

pub fn squeezed(line: Str) -> Text { line.words().list().join(" ") }

pub fn squeezed_lines(text: Str) -> List<Text> { text.lines().map(squeezed) }
