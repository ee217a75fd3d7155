import ./fake_viewer { FakeViewer, manual, parse_manual, positions, word_id }
import ./viewer { Viewer }

with Viewer = FakeViewer {}

fn word(text: Str) -> Query { :word(word_id(text)) }
fn phrase(text: Str) -> Query { :phrase(text.words().map(word_id)) }

fn search_all(query: Query) -> List<Passage> { search(manual(), query) }

// Searches a manual, and writes each passage as its task, its start and its words. Highlights are
// in capitals, and an uncertain passage ends with a question mark.
fn found(text: Str, query: Query) -> List<Text> {
  words = parse_manual(text)
  Viewer.words = words
  search_all(query).map(passage => {
    shown = positions(passage.start, passage.end).map(at => {
      if passage.highlights.has(at) { words[at].text.upper_ascii() } else { copy words[at].text }
    })

    "{passage.task}@{passage.start} {shown.join(" ")}{if passage.is_uncertain { "?" } else { "" }}"
  })
}

test "a word is found wherever it's in a task" {
  expect found("nut bolt ~ nut | nut", word("nut")) == ["1@0 NUT", "2@3 NUT"]
  expect found(each("", "bolt"), word("nut")) == []
}

test "a phrase needs its words together and in order" {
  expect found("limit torque torque limit torque the limit", phrase("torque limit"))
    == ["1@2 TORQUE LIMIT"]
}

test "a phrase may repeat a word, and its matches may overlap" {
  expect found("a a a b a", phrase("a a")) == ["1@0 A A", "1@1 A A"]
}

test "a phrase doesn't cross from one task into another" {
  expect found("torque | limit torque limit", phrase("torque limit")) == ["2@2 TORQUE LIMIT"]
}

test "a phrase neither uses nor steps over inapplicable text" {
  text = each("[ torque limit ]", "torque [ limit ]", "torque [ old ] limit")
  expect found(text, phrase("torque limit")) == []
}

test "a passage with uncertain text is flagged" {
  expect found("torque ( limit ) torque limit ( x )", phrase("torque limit"))
    == ["1@0 TORQUE LIMIT?", "1@2 TORQUE LIMIT"]
}

test "tasks that lack one of the words are jumped over" {
  filler = "limit | ".repeat(100)
  expect found("{filler} torque limit | {filler}", phrase("torque limit"))
    == ["101@100 TORQUE LIMIT"]
  expect Viewer.next_task.calls.size == 2 and Viewer.advance.calls.size == 3
}

test "inapplicable text is jumped over" {
  expect found("[ {"nut | ".repeat(100)} ] nut", word("nut")) == ["101@100 NUT"]
  expect Viewer.next_task.calls.size == 2 and Viewer.advance.calls.size == 2
}

test "a cursor that fails or stops short is an error, and is still closed" {
  Viewer.words = parse_manual("~ x | torque limit")
  (answer, problem) = each(
    (Viewer.advance.unreadable, Problem.unreadable),
    (:at(0), :bad_position),
    (:at(-1), :bad_position),
  )

  Viewer.advance.answer_next(answer)
  expect search_all(phrase("torque limit")) fails failure and failure == problem
  expect Viewer.cursors.size == 1 and not Viewer.cursors[0].is_open
}

test "a cursor that can't be opened is an error" {
  Viewer.open_cursor.answer_next(:unreadable)
  expect found("nut", word("nut")) fails Problem.unreadable
}

test "an empty phrase is refused" { expect search_all(phrase("")) fails Problem.empty_query }
