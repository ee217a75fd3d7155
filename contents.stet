// What's really in a manual, and what it means for a viewer to answer truly about it. The library
// never has this, so the claims are made of every manual that fits the viewer's answers.

import ./viewer { Cursor, Section, Task, Viewer }

// What's at one position. A viewer may index it under several ids, such as its own and its stem's.
pub spec data Word { ids: List<Int>, task: Task?, section: Section }

pub spec data Contents { words: List<Word> }

pub spec fn Contents.has(self, id: Int, at: Int) -> Bool {
  @words.get(at) is some(word) and word.ids.has(id)
}

pub spec fn Contents.task_at(self, at: Int) -> Task? { @words.get(at)?.task }

// Returns whether the task has just the words from its start to its end, which may be none.
pub spec fn Contents.has_task(self, task: Task) -> Bool {
  0 <= task.start <= task.end <= @words.size
    and every at in 0..@words.size { (@task_at(at) == task) == (task.start <= at < task.end) }
}

// Returns whether no task has words both before this position and at it.
pub spec fn Contents.is_task_edge(self, at: Int) -> Bool {
  @task_at(at - 1) is none or @task_at(at - 1) != @task_at(at)
}

pub spec fn Contents.section_at(self, at: Int) -> Section? { @words.get(at)?.section }

pub spec fn Contents.is_uncertain(self, at: Int) -> Bool {
  @section_at(at) is some(section) and section.applicability is :uncertain
}

pub spec fn Contents.is_searchable(self, at: Int) -> Bool {
  @task_at(at) is not none
    and @section_at(at) is some(section)
    and section.applicability is not :inapplicable
}

// Returns whether both words are in one task, and neither is inapplicable.
pub spec fn Contents.go_together(self, first: Int, second: Int) -> Bool {
  @is_searchable(first) and @is_searchable(second) and @task_at(first) == @task_at(second)
}

// Returns whether the range is in one task, and has nothing inapplicable in it.
pub spec fn Contents.is_unbroken(self, start: Int, end: Int) -> Bool {
  every at in start..end { @go_together(start, at) }
}

// ---- True answers ----

// A manual's contents, and the word that each of one search's cursors is on.
pub spec data Index { text: Contents, cursors: SpecMap<Cursor, Int> }

// Returns whether each of the viewer's answers so far was true of this index. `unreadable` never
// is.
pub spec fn viewer_shows(index: Index) -> Bool {
  (every Viewer.next_task(_, position) returned answer { index.text.gives_task(position, answer) })
    and (every Viewer.section_at(_, position) returned answer {
      answer is :section(section) and index.text.gives_section(position, section)
    })
    and (every Viewer.open_cursor(_, word) returned answer {
      answer is :opened(cursor) and index.cursors.get(cursor) == word
    })
    and every Viewer.advance(cursor, target) returned answer {
      index.cursors.get(cursor) is some(word) and index.text.gives_position(word, target, answer)
    }
}

pub spec fn Contents.gives_task(self, position: Int, answer: Viewer.next_task) -> Bool {
  match answer {
    :task(task) => position < task.end
      and (every at in position..task.start { @task_at(at) is none })
      and @has_task(task)
    :no_more => every at in position..@words.size { @task_at(at) is none }
    :unreadable => false
  }
}

pub spec fn Contents.gives_section(self, position: Int, section: Section) -> Bool {
  position < section.end
    and every at in position..@words.size { (@section_at(at) == section) == (at < section.end) }
}

pub spec fn Contents.gives_position(self, word: Int, target: Int, answer: Viewer.advance) -> Bool {
  match answer {
    :at(found) => target <= found and @has(word, found) and @lacks(word, target, found)
    :no_more => @lacks(word, target, @words.size)
    :unreadable => false
  }
}

pub spec fn Contents.lacks(self, word: Int, start: Int, end: Int) -> Bool {
  every at in start..end { not @has(word, at) }
}
