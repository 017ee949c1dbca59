// The types and shorthands of a small text editor, for tests that spell out their examples.
import changeset { Attributes, Changeset, Patch, Sequence }

pub type Style = bold | color
pub type Page = Sequence<Char, Style, Text>
pub type Edit = Changeset<Char, Style, Text>

pub fn page(text: Str) -> Page { Page.of(chars(text)) }
pub fn chars(text: Str) -> List<Char> { text.char_list() }

pub fn styled(style: Style, value: Str) -> Attributes<Style, Text> {
  Map.of_pairs([(style, value)])
}

pub fn set(style: Style, value: Str) -> Patch<Style, Text> { Map.of_pairs([(style, :set(value))]) }
pub fn clear(style: Style) -> Patch<Style, Text> { Map.of_pairs([(style, :clear)]) }
