// Checks which other names an entry under "Needs review" points to, against a model.
import /src/entries { Entry, Kind }
import /src/samples { Owner, applied, existing, table_of }
import ./reader { report_block }

// Names of one letter, where the table may link a letter to what the codec makes of it.
table Glyph   | char: Char | as_read: Char {
  sigma       | 'σ'        | 'σ'
  final_sigma | 'ς'        | 'σ'
  o           | 'o'        | 'o'
  wide_o      | 'ｏ'       | 'o'
  raised_o    | 'ᵒ'        | 'o'
}

test "a doubtful name is pointed to the other names that its reading resembles, and to no others" (
  rows: List<(Glyph, Glyph)>,
  glyphs: List<Glyph>,
) {
  texts = rows.map(((left, right)) => "{left.char}{right.char}")
  confusables = table_of(texts.map(text => text[..]))
  entries =
    List.filled_by(glyphs.size, at => Entry { ..applied("{glyphs[at].char}", "Ann"), line: at + 1 })
  sections = report_block(entries, confusables).sections()
  review = sections.first_where(each => each.head == "== Needs review ==") else return
  for name in review.indented(2) {
    glyph = glyphs[name.position()]
    shape = confusables.shape([glyph.as_read])
    alike = glyphs.filter(other => confusables.shape([other.char]) == shape)
    pointers = name.body.filter(line => line.starts_with("    read another way, looks like "))

    // The name's own group is no news.
    expect pointers.size == if alike.is_empty() or alike.has(glyph) { 0 } else { 1 }
    expect pointers.all(line => line.contains("like {alike[0].char}"))
  }
}

data GlyphName { glyph: Glyph, owner: Owner, kind: Kind }

type GlyphNames = List<GlyphName> where it.size <= 16

data GlyphScene { rows: List<(Glyph, Glyph)>, names: List<GlyphName> }

fn GlyphScene.links(self, a: Char, b: Char) -> Bool {
  var reached = Set.of([a])
  for _ in Glyph.all {
    for (left, right) in @rows {
      if reached.has(left.char) or reached.has(right.char) {
        reached.extend([left.char, right.char])
      }
    }
  }

  reached.has(b)
}

// The positions of other owners' names whose second readings look like this one's, existing first.
fn GlyphScene.read_alike(self, name: GlyphName) -> List<Int> {
  var found = List<Int>()
  for kind in [Kind.existing, :application] {
    for at, other in @names {
      if other.kind == kind
          and other.owner != name.owner
          and [name.glyph, other.glyph].all(glyph => glyph.as_read != glyph.char)
          and @links(name.glyph.as_read, other.glyph.as_read) {
        found.push(at)
      }
    }
  }

  found
}

// Whether a line of the report points to the name at this position, or to its group.
fn GlyphScene.leads_to(self, line: Str, at: Int) -> Bool {
  (_, some(first)) = line.cut_text(" names like ") else return line.contains(" on line {at + 1}, ")
  @links(first.char_list()[0], @names[at].glyph.char)
}

test "a name under review leads to the first other owner's name that's read alike, just once" (
  rows: List<(Glyph, Glyph)>,
  names: GlyphNames,
) {
  // A long table would link all the glyphs.
  scene = GlyphScene { rows: rows.first_items(each(0..4)), names }
  texts = scene.rows.map(((left, right)) => "{left.char}{right.char}")
  entries = List.filled_by(names.size, at => {
    name = names[at]
    Entry { ..existing("{name.glyph.char}", name.owner.text), kind: name.kind, line: at + 1 }
  })

  sections = report_block(entries, table_of(texts.map(text => text[..]))).sections()
  review = sections.first_where(each => each.head == "== Needs review ==") else return
  words = "    read another way, looks like another reading of "
  for block in review.indented(2) {
    var expected = block.body.filter(line => not line.starts_with(words))
    if scene.read_alike(names[block.position()]).first() is some(at)
        and not expected.any(line => scene.leads_to(line, at)) {
      other = names[at]
      kind = if other.kind == :existing { "existing name" } else { "application" }
      expected.push(
        "{words}{other.glyph.char} ({kind} on line {at + 1}, owner \"{other.owner.text}\")"
      )
    }

    expect block.body == expected
  }
}
