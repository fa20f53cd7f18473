// Where the worker is in the four lists. This lasts for as long as the program runs, whatever is
// opened over them.
import ./documents_screen { DocumentList }

pub table Tab | key: Char | title: Str {
  paintings   | '1'       | "Paintings"
  artists     | '2'       | "Artists"
  documents   | '3'       | "Documents"
  names       | '4'       | "Withdrawn names"
}

pub type Lists {
  pub readonly tab: Tab = :paintings,
  // Paintings and Artists share a search, which ends when a tab is chosen.
  pub readonly query: Text = "",
  pub painting_row: Size = 0,
  pub artist_row: Size = 0,
  pub documents: DocumentList = DocumentList(),
  pub name_row: Size = 0,
}

pub fn Lists.new() -> Lists { Lists {} }

// Both of the lists that it narrows go back to their first row.
pub fn Lists.set_query(edit self, query: Str) {
  @query = query
  @painting_row = 0
  @artist_row = 0
}

pub fn Lists.open_tab(edit self, tab: Tab) {
  @tab = tab
  if not @query.is_empty() { @set_query("") }
}
