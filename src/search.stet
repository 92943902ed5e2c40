// Finds items by a part of a tag or a description, as an operator would type it.
import text_search
import unicode
import ./plant { Id, Plant }

// An item's text, folded once so that each key press only has to compare. `key` is what
// tells tags apart in a plant file. It keeps the accents that the other fields lose.
type Entry { id: Id, key: Text, tag: Text, bare_tag: Text, description: Text }

pub type Index { entries: List<Entry> }

// The closest kind of match is first.
type Match =
  | exact_tag
  | folded_tag
  | bare_tag
  | start_of_tag
  | part_of_tag
  | exact_description
  | whole_words
  | parts_of_words

// Equipment is what's usually wanted, so it's listed ahead of other items that match as well.
pub fn Index.new(plant: Plant) -> Index {
  ids = plant.ids().sorted_by(id => {
    kind = plant.items[id].kind
    (kind.is_fitting, kind.is_live)
  })

  entries = ids.map(id => {
    tag = text_search.fold(plant.items[id].tag)
    Entry {
      id,
      key: unicode.name_key(plant.items[id].tag),
      tag,
      bare_tag: bare(tag),
      description: text_search.fold(plant.items[id].description),
    }
  })

  Index { entries }
}

// Returns the best match first. A blank query matches everything.
pub fn Index.find(self, query: Str) -> List<Id> {
  key = unicode.name_key(query)
  folded = text_search.fold(query.trim())
  bare_query = bare(folded)
  words = folded.words().list()
  var found = List<(Match, Id)>()
  for entry in @entries {
    if entry.match_for(key, folded, bare_query, words) is some(how) { found.push((how, entry.id)) }
  }

  found.sort_by_int(((how, _)) => Int(how))
  found.map(((_, id)) => id)
}

fn Entry.match_for(self, key: Str, query: Str, bare_query: Str, words: [Str]) -> Match? {
  if @key == key { return :exact_tag }
  if @tag == query { return :folded_tag }
  if @bare_tag == bare_query { return :bare_tag }
  if @bare_tag.starts_with(bare_query) { return :start_of_tag }
  if @bare_tag.contains(bare_query) { return :part_of_tag }
  if not words.all(word => @description.contains(word)) { return none }
  if not words.all(word => has_whole(@description, word)) { return :parts_of_words }
  if is_just(@description, words) { :exact_description } else { :whole_words }
}

// Whether the word is somewhere in the text with no letter or digit next to it.
fn has_whole(text: [u8], word: [u8]) -> Bool {
  var from = 0
  while text[from..].find_bytes(word) is some(offset) {
    at = from + offset
    if not is_letter_or_digit(text, at - 1) and not is_letter_or_digit(text, at + word.size) {
      return true
    }

    from = at + 1
  }

  false
}

// Whether the text has a byte at this offset, and it's a part of a letter or a digit.
fn is_letter_or_digit(text: [u8], at: Int) -> Bool {
  if not (0 <= at < text.size) { return false }
  for start in reverse 0..=at {
    if text.decode_char(start) is some((char, _)) {
      return unicode.is_letter(char) or unicode.is_digit(char)
    }
  }

  panic("the text is UTF-8")
}

fn is_just(text: Str, words: [Str]) -> Bool {
  var count = 0
  for word in text.words() {
    if words.get(count) != word { return false }
    count += 1
  }

  count == words.size
}

// Drops the separators that people leave out of a tag, so that p101 finds P-101.
fn bare(text: Str) -> Text { text.split_in(ascii_set(" -_./")).list().join("") }
