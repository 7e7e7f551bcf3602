// A list of numbered items that can be filtered, and of which one is selected.
import unicode
import ./partings { Partings }

// An item that passes the filter, and the first of its texts that does.
pub data Row { item: Size, matched_text: Size }

pub type Menu {
  // The texts that each item can be found by, with their case folded.
  texts: List<List<Text>>,
  // These are among all the items, so that a filter doesn't change how a row is cut.
  pub readonly partings: Partings,
  pub readonly filter: Text = "",
  pub readonly rows: List<Row> = [],
  pub readonly selected: Size = 0,
}

// Each item has a label, which is what its row shows, and the texts that it can be found by.
pub fn Menu.new(labels: [Text], items: [List<Text>]) -> Menu {
  require labels.size == items.size

  var menu = Menu {
    texts: items.map(texts => texts.map(text => unicode.fold_simple(text))),
    partings: Partings.new(labels),
  }

  menu.set_filter("")
  menu
}

pub fn Menu.item_count(self) -> Size { @texts.size }

// Keeps, in their order, the items that have a text with every word of the filter in it.
pub fn Menu.set_filter(edit self, filter: Str) {
  folded = unicode.fold_simple(filter)
  terms = folded.words().list()
  @filter = filter
  @selected = 0
  @rows.clear()
  for item, texts in @texts {
    matched_text = texts.find_where(text => terms.all(term => text.contains(term))) else continue
    @rows.push(Row { item, matched_text })
  }
}

pub fn Menu.select(edit self, row: Size) { @selected = row }

// Returns the selected row, or none if nothing passes the filter.
pub fn Menu.current(self) -> Row? { @rows.get(@selected) }
