// How every list is searched, filtered, sorted and paged.
import text_search
import extra/data_table { Query, ServerPage, Sort }
import ../share/cattle

// A caller can send a query of any length, and the time to read it grows with the square of that.
// This is far more than the page's controls make, so the rest is dropped.
fn limited(text: Str) -> Text {
  claim result.size <= 1_000

  text.first_bytes(1_000)
}

data Word { text: Text, as_tag: Text }

pub type Search { words: List<Word> }

pub fn Search.new(typed: Str) -> Search {
  words = Query { search: limited(typed) }.search_words()
  Search { words: words.map(text => Word { text, as_tag: cattle.tag_key(text) }) }
}

pub fn Search.is_empty(self) -> Bool { @words.is_empty() }

// Each word has to be in the text or in the ear tag.
pub fn Search.finds(self, text: Str, tag: Str) -> Bool {
  key = cattle.tag_key(tag)
  @words.all(word => key.contains(word.as_tag) or text_search.contains(text, word.text))
}

pub fn filter_values(query: Query, column: Str) -> List<Text> {
  Query { filter: limited(query.filter) }.filter_values(column)
}

pub fn order(query: Query, usual: Str) -> Sort { Query { sort: limited(query.sort) }.order(usual) }

// A list may be too long to hold as rows, so it sorts its keys in ascending order and passes them
// here. Only the page's keys are made into rows.
pub fn page<K: Copy + Owned, R: Owned>(
  query: Query,
  sort: Sort,
  take keys: List<K>,
  row_for: fn(K) -> R,
) -> ServerPage<R> {
  if sort.is_descending { keys.reverse() }
  shown = query.page_of(keys)
  ServerPage { rows: shown.rows.map(row_for), total: shown.total, query: shown.query }
}
