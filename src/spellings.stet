// Notices the write-in rows that look like a listed candidate's, whose votes the prefix takes.
import unicode
import ./contests { Contest }

pub data Misspelling { contest: Text, written: Text, listed: Text, first_line: Size }

pub type Spellings {
  contest_names: List<Text>,
  listed: List<Map<Text, Text>>,                  // by contest, and then by key
  found: Map<(Size, Text), Misspelling> = Map(),  // by contest and spelling
}

pub fn Spellings.new(contests: [Contest]) -> Spellings {
  Spellings {
    contest_names: contests.map(contest => contest.name),
    listed: contests.map(listed_names),
  }
}

// Another spelling of the prefix's own candidate costs nobody a vote.
fn listed_names(contest: Contest) -> Map<Text, Text> {
  var names = Map<Text, Text>()
  for candidate in contest.candidates {
    if candidate.prefix() is none {
      _ = names.get_or_insert(key_of(candidate.name), candidate.name)
    }
  }

  names
}

// Names that differ only in case or spaces have the same key.
fn key_of(name: Str) -> Text {
  var key = ""
  for c in name.chars {
    if not c.is_space() { key.push_char(c.lower_ascii()) }
  }

  // Going through capitals gives Yılmaz the key of YILMAZ.
  if key.is_ascii() { key } else { unicode.name_key(unicode.upper(key)) }
}

pub fn Spellings.note_write_in(edit self, contest: Size, written: Str, line: Size) {
  listed = @listed[contest].get(key_of(written)) else return
  _ = @found.get_or_insert((contest, written), Misspelling {
    contest: @contest_names[contest],
    written,
    listed,
    first_line: line,
  })
}

// One for each contest and spelling, in the export's order.
pub fn Spellings.misspellings(self) -> List<Misspelling> { @found.values() }
