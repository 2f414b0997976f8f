// Which lines and sales a search's words match.
import text_search
import ./state { Names }

// Each word has to be in the grower's name or the buyer's, and may be inside a longer word.
fn has_words(words: [Text], name: Str, buyer: Str?) -> Bool {
  words.all(word => {
    text_search.contains(name, word) or buyer is some(it) and text_search.contains(it, word)
  })
}

// A book has far more lines than growers, so those who match by name alone are found once.
pub type Search { words: List<Text>, named: Set<Text> }

pub fn Search.new(names: Names, words: [Text]) -> Search {
  claim every id: Text {
    if names.row(id) is some(name) and words.all(word => text_search.contains(name, word)) {
      result.named.has(id)
    }
  }

  named = names.all().to_list().filter(((_, name)) => has_words(words, name, none))
  Search { words, named: Set.of(named.map(((id, _)) => copy id)) }
}

// There's no buyer unless it's a sale whose deal the reader may see.
pub fn Search.finds(self, names: Names, grower_id: Str, buyer: Str?) -> Bool {
  if @named.has(grower_id) { return true }
  if buyer is none { return false }
  name = names.get(grower_id) else panic("everyone is given a name, and nobody is removed")
  has_words(@words, name, buyer)
}
