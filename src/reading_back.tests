// Reads a report's text back into its groups and the threads that they name, for tests.

// The threads that a phrase such as "#1, #2, #3 and 4 more" names, and how many it has in all.
pub data Names { named: List<Int>, size: Int }

// Some threads, and the lines that they share.
pub data Group { threads: Names, lines: List<Text> = [] }

// All that's printed above one stack. `left_out` counts the threads "with other waits".
pub data Block { heading: Text, groups: List<Group> = [], left_out: Int = 0 }

pub fn names_in(phrase: Str) -> Names {
  words = phrase.replace(",", "").words().list()
  named = words.filter_map(word => (try word.strip_prefix("#")).to_int())
  more = words.find("more") else return Names { named, size: named.size }
  expect more == words.size - 1
  Names { named, size: named.size + (words[more - 1].to_int() else panic("no count: {phrase}")) }
}

pub fn blocks_in(text: Str) -> List<Block> {
  var blocks = List<Block>()
  for section in text.split_text("\n== ").list()[1..] {
    paragraphs = section.split_text("\n\n").list()
    for paragraph in paragraphs[1..] {
      var block = Block { heading: paragraphs[0] }
      for line in paragraph.cut_text("\n  stack").0.lines() {
        if line.strip_prefix("    ") is some(wait) {
          block.groups[block.groups.size - 1].lines.push(wait)
        } else if line.starts_with("  #") {
          block.groups.push(Group { threads: names_in(line) })
        } else {
          block.left_out = line.words().list()[1].to_int() else panic("an unknown line: {line}")
        }
      }

      blocks.push(block)
    }
  }

  blocks
}
