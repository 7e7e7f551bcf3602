// A list of numbered items, of which one is selected.

pub type Menu { pub readonly size: Size, pub readonly selected: Size = 0 }

pub fn Menu.new(size: Size) -> Menu { Menu { size } }

pub fn Menu.select(edit self, row: Size) { @selected = row }

// Returns the selected item, or none if there's nothing to select.
pub fn Menu.current(self) -> Size? {
  if @selected < @size { @selected } else { none }
}
