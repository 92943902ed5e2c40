// Finds items by a part of a tag or a description, as an operator would type it.
import text_search
import unicode
import ./plant { Id, Plant }

// An item's text, folded once so that each key press only has to compare. `key` is what
// tells tags apart in a plant file. It keeps the accents that the other fields lose.
type Entry { id: Id, key: Text, tag: Text, bare_tag: Text, description: Text }

pub type Index { entries: List<Entry> }

// The closest kind of match is first.
type Match = exact_tag | folded_tag | bare_tag | start_of_tag | part_of_tag | description

// Equipment is what's usually wanted, so it's listed ahead of other items that match as well.
pub fn Index.new(plant: Plant) -> Index {
  ids = plant.ids().sorted_by(id => {
    kind = plant.items[id].kind
    (kind.is_fitting, kind.is_live)
  })

  entries = ids.map(id => {
    tag = text_search.fold(plant.items[id].tag)
    Entry {
      id,
      key: unicode.name_key(plant.items[id].tag),
      tag,
      bare_tag: bare(tag),
      description: text_search.fold(plant.items[id].description),
    }
  })

  Index { entries }
}

// Returns the best match first. A blank query matches everything.
pub fn Index.find(self, query: Str) -> List<Id> {
  key = unicode.name_key(query)
  folded = text_search.fold(query.trim())
  bare_query = bare(folded)
  var found = List<(Match, Id)>()
  for entry in @entries {
    if entry.match_for(key, folded, bare_query) is some(how) { found.push((how, entry.id)) }
  }

  found.sort_by_int(((how, _)) => Int(how))
  found.map(((_, id)) => id)
}

fn Entry.match_for(self, key: Str, query: Str, bare_query: Str) -> Match? {
  if @key == key { return :exact_tag }
  if @tag == query { return :folded_tag }
  if @bare_tag == bare_query { return :bare_tag }
  if @bare_tag.starts_with(bare_query) { return :start_of_tag }
  if @bare_tag.contains(bare_query) { return :part_of_tag }
  if query.words().all(word => @description.contains(word)) { :description } else { none }
}

// Drops the separators that people leave out of a tag, so that p101 finds P-101.
fn bare(text: Str) -> Text { text.split_in(ascii_set(" -_./")).list().join("") }
