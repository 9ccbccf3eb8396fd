import ./display
import ./rewriting { Model, Rule, ShortWord, chars_of }
import ./samples { table_of }

fn CutName.pieces(self) -> List<List<Char>> {
  List.filled_by(@piece_count(), index => copy @piece(index))
}

// Cuts the names in `text` together, and shows each cut as a bar.
fn with_bars(text: Str) -> Text {
  names = text.split(' ').map(name => name.char_list())
  found = cut(names.map(name => name[..]), table_of(["l1", "m,rn", "w,vv", "d,cl"]))
  found.map(name => name.pieces().map(piece => display.name(piece)).join("|")).join(" ")
}

expect with_bars("all a11") == "a|l|l a|1|1"
expect with_bars("mad rnac1") == "m|a|d rn|a|c1"
expect with_bars("mrn rnm") == "m|rn rn|m"
expect with_bars("vww.a wwv.a") == "vww|.|a wwv|.|a"
expect with_bars(" ") == " "

test "a third name can take away a cut that two would share" {
  expect with_bars("vw vvv") == "v|w v|vv" and with_bars("vw vvv wv") == "vw vvv wv"
  expect with_bars("cl c1") == "c|l c|1" and with_bars("cl c1 d") == "cl c1 d"
}

// The model compares every pair of names, so its groups have to be small.
type Disguises = List<List<u8>> where it.size <= 8

test "names are cut just where the parts before the cut are linked in all of them" (
  rules: List<Rule>,
  original: ShortWord,
  disguises: Disguises,
) {
  model = Model.accepting(each(rules, rewriting.tangled_rules() + rules))
  words = [copy original[..]] + disguises.map(choices => model.disguised(original, choices))
  names = words.map(word => chars_of(word))
  found = cut(names.map(name => name[..]), Table(model.links()))
  expect found.map(name => name.pieces())
    == words.map(word => model.pieces(word, words).map(piece => chars_of(piece)))
}
