// The manuals that another could turn out to be, or be printed as.

import ../range { Range }
import ../viewer { Applicability }
import ./fake_viewer { Word }
import ./plain_search { uncertain_sections }

// Returns the manual as it would be printed for this aircraft alone.
pub fn printed(words: [Word]) -> List<Word> {
  words.filter(word => word.applicability != :inapplicable)
}

// Returns what each position, and the manual's end, would be in the printed manual.
pub fn printed_positions(words: [Word]) -> List<Int> {
  var numbers: List<Int> = [0]
  for at, word in words {
    numbers.push(numbers[at] + if word.applicability == :inapplicable { 0 } else { 1 })
  }

  numbers
}

// Returns each manual that this one could turn out to be, once its uncertain sections are settled.
pub fn settled_manuals(words: [Word]) -> List<List<Word>> {
  var manuals: List<List<Word>> = [copy words]
  for section in uncertain_sections(words, Range { start: 0, end: words.size }) {
    manuals = manuals.flat_map(
      each_manual => [Applicability.applies, :inapplicable].map(verdict => {
        each_manual.map(word => {
          if word.section == section { Word { ..word, applicability: verdict } } else { copy word }
        })
      })
    )
  }

  manuals
}
