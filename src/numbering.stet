// A list that finds an item's position without searching, however long it is.
pub type Numbering<T: Key + Copy + Owned> {
  pub readonly items: List<T> = [],
  positions: Map<T, Size> = Map(),
}
  claim every item: T { @positions.get(item) == @items.find(item) }

pub fn Numbering.new() -> Numbering<T> {
  claim result.items.is_empty()

  Numbering {}
}

pub fn Numbering.find(self, item: T) -> Size? {
  claim result == @items.find(item)

  @positions.get(item)
}

pub fn Numbering.has(self, item: T) -> Bool {
  claim result == @items.has(item)

  @positions.has(item)
}

pub fn Numbering.push(edit self, item: T) {
  proved require not @items.has(item)
  claim @items == old @items + [item]

  @positions[item] = @items.size
  @items.push(item)
}
