// Ann and Bob edit one line of text at the same time, and then Ann undoes her edit.
import changeset { Changeset, Patch, Sequence }

type Style = bold | color
type Page = Sequence<Char, Style, Text>
type Edit = Changeset<Char, Style, Text>

fn color(name: Str) -> Patch<Style, Text> { Map.of_pairs([(:color, :set(name))]) }

fn show(label: Str, page: Page) {
  var line = "{label}: "
  for run in page.runs() {
    var text = ""
    for letter in run.elements { text.push_char(letter) }
    if run.attributes.has(:bold) { text = "*{text}*" }
    line += if run.attributes.get(:color) is some(name) { "[{name} {text}]" } else { text }
  }

  Console.print(line)
}

fn main() {
  start = Page.of("the cat sat".char_list())
  show("Both start with", start)

  // Ann makes two edits, and sends them as one change.
  typing = Edit().retain(4).insert("fat ".char_list(), Map.of_pairs([(:bold, "on")])).retain(7)
  coloring = Edit().retain(8).retain(3, color("red")).retain(4)
  ann = typing.compose(coloring)
  show("Ann has", start.apply(ann))

  bob = Edit().retain(4).retain(7, color("blue")).insert(" down".char_list())
  show("Bob has", start.apply(bob))

  // They both colored "cat", and Ann wins. Each applies the other's change as it was transformed.
  after = ann.transform(bob, :ours)
  merged = start.apply(ann).apply(after.theirs)
  show("Ann merges", merged)
  show("Bob merges", start.apply(bob).apply(after.ours))
  Console.print("Bob's cursor moves from 16 to {after.ours.map_position(16, :left)}")

  // An inverse is computed from the sequence that its change was applied to.
  undo = after.ours.invert(start.apply(bob))
  show("Ann undoes", merged.apply(undo))
}
