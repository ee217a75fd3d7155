// Searches a manual that's given as text, and writes the results in a form that's easy to compare.

import ../excerpt { Excerpt }
import ../finder { Passage }
import ../query { Query }
import ../range { Range }
import ../viewer { Viewer }
import ./calls { all_excerpts, excerpt_page, search_all }
import ./fake_viewer { FakeViewer, parse_manual }

with Viewer = FakeViewer {}

// Searches a manual, and writes each passage as its task, its start and its words. Highlights are
// in capitals, each range to leave out is in brackets, and an uncertain passage ends with a
// question mark.
pub fn found(text: Str, query: Query) -> List<Text> {
  words = parse_manual(text)
  Viewer.words = words
  search_all(query).map(passage => {
    var shown = words.map(word => word.text)
    for at in passage.highlights { shown[at] = shown[at].upper_ascii() }
    for range in passage.left_out {
      shown[range.start].insert(0, "[")
      shown[range.end - 1].add("]")
    }

    flag = if passage.is_uncertain { "?" } else { "" }
    "{passage.task}@{passage.start} {shown[passage.start..passage.end].join(" ")}{flag}"
  })
}

pub fn found_excerpts(text: Str, query: Query, reach: Int) -> List<Excerpt> {
  Viewer.words = parse_manual(text)
  all_excerpts(query, reach)
}

// Writes an excerpt's range, with a tilde at a cut end. Then come its ranges to leave out in square
// brackets, its uncertain ones in round brackets, and a question mark if it's flagged.
pub fn outline(excerpt: Excerpt) -> Text {
  var shown = "{excerpt.start}-{excerpt.end}"
  if excerpt.is_start_cut { shown.insert(0, "~") }
  if excerpt.is_end_cut { shown.add("~") }
  for range in excerpt.left_out { shown.add(" [{range.start}-{range.end}]") }
  for range in excerpt.uncertain { shown.add(" ({range.start}-{range.end})") }
  if excerpt.is_uncertain { shown.add("?") }
  shown
}

pub fn outlines(text: Str, query: Query, reach: Int) -> List<Text> {
  found_excerpts(text, query, reach).map(outline)
}

pub fn outlines_in(text: Str, query: Query, part: Range) -> List<Text> {
  Viewer.words = parse_manual(text)
  excerpt_page(query, 9, range: part).excerpts.map(outline)
}

pub fn spans_of(passages: [Passage]) -> List<(Int, Int)> {
  passages.map(passage => (passage.start, passage.end))
}
