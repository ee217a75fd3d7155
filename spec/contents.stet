// What's really in a manual, and what it means for a viewer to answer truly about it. The library
// never has this, so the claims are made of every manual that fits the viewer's answers.

import ../viewer { Cursor, Section, Task, Viewer }

// What's at one position. A viewer may index it under several ids, such as its own and its stem's.
pub spec data Word { ids: List<Int>, task: Task?, section: Section }

pub spec data Contents { words: List<Word> }

pub spec fn Contents.has(self, id: Int, at: Int) -> Bool {
  @words.get(at) is some(word) and word.ids.has(id)
}

pub spec fn Contents.task_at(self, at: Int) -> Task? { @words.get(at)?.task }

// Returns whether the task has just the words from its start to its end, which may be none.
pub spec fn Contents.has_task(self, task: Task) -> Bool {
  0 <= task.start <= task.end <= @words.size
    and every at in 0..@words.size { (@task_at(at) == task) == (task.start <= at < task.end) }
}

// Returns whether no task has words both before this position and at it.
pub spec fn Contents.is_task_edge(self, at: Int) -> Bool {
  @task_at(at - 1) is none or @task_at(at - 1) != @task_at(at)
}

pub spec fn Contents.section_at(self, at: Int) -> Section? { @words.get(at)?.section }

pub spec fn Contents.is_uncertain(self, at: Int) -> Bool {
  @section_at(at) is some(section) and section.applicability is :uncertain
}

pub spec fn Contents.is_searchable(self, at: Int) -> Bool {
  @task_at(at) is not none
    and @section_at(at) is some(section)
    and section.applicability is not :inapplicable
}

pub spec fn Contents.share_a_task(self, first: Int, second: Int) -> Bool {
  @task_at(first) is not none and @task_at(first) == @task_at(second)
}

pub spec fn Contents.is_in_one_task(self, start: Int, end: Int) -> Bool {
  every at in start..end { @share_a_task(start, at) }
}

// Returns whether the range is in one task, and neither starts nor ends on an inapplicable word.
pub spec fn Contents.can_have_match(self, start: Int, end: Int) -> Bool {
  @is_in_one_task(start, end) and @is_searchable(start) and @is_searchable(end - 1)
}

// Returns how many searchable words come before this position.
pub spec fn Contents.rank(self, at: Int) -> Int {
  opaque

  decreases max(at, 0)

  if at <= 0 {
    0
  } else {
    @rank(at - 1) + if @is_searchable(at - 1) { 1 } else { 0 }
  }
}

// Returns how many searchable words the range has. It isn't positive for a backward range.
pub spec fn Contents.count(self, start: Int, end: Int) -> Int { @rank(end) - @rank(start) }

pub proof fn rank_rises(text: Contents, earlier: Int, later: Int) {
  about text.rank(earlier), text.rank(later)

  decreases max(later - earlier, 0)

  claim if earlier <= later { text.count(earlier, later) >= 0 }

  if earlier < later { rank_rises(text, earlier, later - 1) }
}

// ---- True answers ----

// A manual's contents, and the word that each of one search's cursors is on.
pub spec data Index { text: Contents, cursors: SpecMap<Cursor, Int> }

// Returns whether each of the viewer's answers so far was true of this index. `unreadable` never
// is.
pub spec fn viewer_shows(index: Index) -> Bool {
  (every Viewer.next_task(_, position) returned answer { index.text.gives_task(position, answer) })
    and (every Viewer.section_at(_, position) returned answer {
      answer is :section(section) and index.text.gives_section(position, section)
    })
    and (every Viewer.open_cursor(_, word) returned answer {
      answer is :opened(cursor) and index.cursors.get(cursor) == word
    })
    and every Viewer.advance(cursor, target) returned answer {
      index.cursors.get(cursor) is some(word) and index.text.gives_position(word, target, answer)
    }
}

pub spec fn Contents.gives_task(self, position: Int, answer: Viewer.next_task) -> Bool {
  match answer {
    :task(task) => position < task.end
      and (every at in position..task.start { @task_at(at) is none })
      and @has_task(task)
    :no_more => every at in position..@words.size { @task_at(at) is none }
    :unreadable => false
  }
}

pub spec fn Contents.gives_section(self, position: Int, section: Section) -> Bool {
  position < section.end
    and every at in position..@words.size { (@section_at(at) == section) == (at < section.end) }
}

pub spec fn Contents.gives_position(self, word: Int, target: Int, answer: Viewer.advance) -> Bool {
  match answer {
    :at(found) => target <= found and @has(word, found) and @lacks(word, target, found)
    :no_more => @lacks(word, target, @words.size)
    :unreadable => false
  }
}

pub spec fn Contents.lacks(self, word: Int, start: Int, end: Int) -> Bool {
  every at in start..end { not @has(word, at) }
}
