// A viewer for tests, whose manual is written as a line of text.

import fnv
import ../viewer { Applicability, Cursor, Manual, Section, Task, Viewer }

// One word of a manual. `task` is none outside any task.
pub data Word { text: Text, has_mark: Bool, task: Int?, section: Int, applicability: Applicability }

pub const sentence_mark = -1

fn Word.has_id(self, id: Int) -> Bool {
  if id == sentence_mark { @has_mark } else { word_id(@text) == id }
}

// Reads a manual such as "a b | c [ d ] ( e ) ~ f | g". A bar starts a task, and a tilde starts
// text that's in no task. Square brackets hold an inapplicable section, and round ones an uncertain
// one. Tasks are numbered from 1. A word that ends with a full stop also has the sentence mark.
pub fn parse_manual(text: Str) -> List<Word> {
  var words = List<Word>(), task = 1, is_in_task = true
  var section = 0, applicability = Applicability.applies
  for token in text.words() {
    match token {
      "|" => (task, is_in_task) = (task + 1, true)
      "~" => is_in_task = false
      "[" => (section, applicability) = (section + 1, :inapplicable)
      "(" => (section, applicability) = (section + 1, :uncertain)
      "]" | ")" => (section, applicability) = (section + 1, :applies)
      else => words.push(Word {
        text: token.trim_suffix("."),
        has_mark: token.ends_with("."),
        task: if is_in_task { task } else { none },
        section,
        applicability,
      })
    }
  }

  words
}

pub fn positions(start: Int, end: Int) -> List<Int> {
  List.filled_by(max(end - start, 0), offset => start + offset)
}

// A digit by itself has that number, so that a test can choose a word's id.
pub fn word_id(text: Str) -> Int {
  if text.size == 1 and text[0].is_digit() { Int(text[0] - '0') } else { fnv.hash_32(text) }
}

pub data FakeCursor { handle: Cursor, word: Int, position: Int = -1, is_open: Bool = true }

// It panics if a search breaks one of the promises that the port makes about cursors.
pub shared type FakeViewer {
  pub words: List<Word> = [],
  pub cursors: List<FakeCursor> = [],
  pub edition: u64 = 0,
}

fn FakeViewer.find_open(self, handle: Cursor) -> Int {
  @cursors.find_last_where(cursor => cursor.handle == handle and cursor.is_open)
    else panic("the cursor isn't open")
}

pub fn manual() -> Manual { Manual(0) }

pub FakeViewer is Viewer {
  fn revision(self, _manual: Manual) -> u64 { @edition }

  fn next_task(self, _manual: Manual, position: Int) -> Viewer.next_task {
    for at in position..@words.size {
      id = @words[at].task else continue
      start = @words.find_where(word => word.task == id) else panic("the task has a word")
      return :task(Task { id, start, end: start + @words.count(word => word.task == id) })
    }

    :no_more
  }

  fn section_at(self, _manual: Manual, position: Int) -> Viewer.section_at {
    here = @words[position]
    end = @words.partition_point(word => word.section <= here.section)
    :section(Section { end, applicability: here.applicability })
  }

  fn open_cursor(edit self, _manual: Manual, word: Int) -> Viewer.open_cursor {
    handle = Cursor(u64(@cursors.size))
    @cursors.push(FakeCursor { handle, word })
    :opened(handle)
  }

  fn advance(edit self, handle: Cursor, target: Int) -> Viewer.advance {
    index = @find_open(handle)
    FakeCursor { word, position, .. } = @cursors[index]
    if target <= position { panic("the cursor wasn't moved forward") }

    found = positions(target, @words.size).first_where(at => @words[at].has_id(word))
    @cursors[index].position = found else Int.max_value()
    if found is some(at) { :at(at) } else { :no_more }
  }

  fn close_cursor(edit self, handle: Cursor) { @cursors[@find_open(handle)].is_open = false }
}
