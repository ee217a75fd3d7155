// The six functions that the library asks of a viewer. Start from these, and put your own index in
// place of index.h. passages.h says what each has to return.
#include <stdlib.h>

#include "index.h"
#include "passages.h"

typedef struct {
  const Index *index;
  int64_t word;
  int64_t entry;  // How far the cursor has got in the index's sorted words.
} Cursor;

uint64_t passages_Viewer_revision(passages_Manual manual) { return ((const Index *)manual)->revision; }

passages_NextTask passages_Viewer_next_task(passages_Manual manual, int64_t position) {
  const Index *index = manual;
  int64_t id = index_next_task(index, position);
  if (id == not_found) return (passages_NextTask){.kind = passages_NextTask_no_more};

  passages_Task task = {.id = id, .start = index->tasks[id].start, .end = index->tasks[id].end};
  return (passages_NextTask){.kind = passages_NextTask_task, .task = task};
}

passages_SectionAt passages_Viewer_section_at(passages_Manual manual, int64_t position) {
  return (passages_SectionAt){.kind = passages_SectionAt_section, .section = index_section_at(manual, position)};
}

passages_OpenCursor passages_Viewer_open_cursor(passages_Manual manual, int64_t word) {
  Cursor *cursor = malloc(sizeof *cursor);
  if (!cursor) return (passages_OpenCursor){.kind = passages_OpenCursor_unreadable};

  *cursor = (Cursor){.index = manual, .word = word, .entry = word};
  return (passages_OpenCursor){.kind = passages_OpenCursor_opened, .opened = cursor};
}

passages_Advance passages_Viewer_advance(passages_Cursor handle, int64_t target) {
  Cursor *cursor = handle;
  int64_t position = cursor->word == sentence_mark
                         ? index_next_sentence_end(cursor->index, target)
                         : index_next_position(cursor->index, cursor->word, target, &cursor->entry);
  if (position == not_found) return (passages_Advance){.kind = passages_Advance_no_more};
  return (passages_Advance){.kind = passages_Advance_at, .at = position};
}

void passages_Viewer_close_cursor(passages_Cursor cursor) { free(cursor); }
