// How every list is searched.
import text_search
import extra/data_table { Query }
import ../share/cattle

data Word { text: Text, as_tag: Text }

pub type Search { words: List<Word> }

pub fn Search.new(typed: Str) -> Search {
  words = Query { search: typed }.search_words()
  Search { words: words.map(text => Word { text, as_tag: cattle.tag_key(text) }) }
}

// Each word has to be in the text or in the ear tag.
pub fn Search.finds(self, text: Str, tag: Str) -> Bool {
  key = cattle.tag_key(tag)
  @words.all(word => key.contains(word.as_tag) or text_search.contains(text, word.text))
}
