// Reads a generated report as the reviewer would, so that the models in this folder can check it
// against the names and the table's rows. They use none of the functions that wrote the report.
import /src/confusables { Table }
import /src/entries { Entry }
import /src/groups
import /src/report

// A line of the report, and the lines that belong to it.
pub data Block { head: Text, body: List<Text> }

pub fn blocks(lines: [Text], is_head: fn(Str) -> Bool) -> List<Block> {
  var found = List<Block>()
  for line in lines {
    if is_head(line) {
      found.push(Block { head: line.trim(), body: [] })
    } else if not found.is_empty() and not line.is_empty() {
      found[found.size - 1].body.push(line)
    }
  }

  found
}

pub fn Block.indented(self, spaces: Int) -> List<Block> {
  blocks(@body, line => line.size - line.trim_start().size == spaces)
}

pub fn number_after(words: Str, line: Str) -> Int {
  (_, some(rest)) = line.cut_text(words) else panic("the line has a number")
  rest.cut(',').0.to_int() else panic("the line has a number")
}

// The position of the sample that a name's block is about.
pub fn Block.position(self) -> Int { number_after(" on line ", @body[0]) - 1 }

pub fn report_block(entries: [Entry], confusables: Table) -> Block {
  text = report.render(groups.group_by_shape(entries, confusables), confusables)
  Block { head: "", body: text.lines().map(line => copy line) }
}

pub fn Block.sections(self) -> List<Block> { blocks(@body, line => line.starts_with("== ")) }
