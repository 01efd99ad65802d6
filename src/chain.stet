// A list that grows at its end, and whose copies share their items. Copying one, or adding to it,
// takes the same time and memory whatever its size.

pub type Chain<T: Owned + Copy> { links: Frozen<Links<T>>, pub readonly size: Size }
  claim @size == @links.items().size

type Links<T: Owned + Copy> = empty | link(earlier: Frozen<Links<T>>, last: T)

spec fn Links.items(self) -> [T] {
  :link(earlier, last) = self else return []
  earlier.items() + [last]
}

pub fn Chain.new<T: Owned + Copy>() -> Chain<T> {
  claim result.items().is_empty()

  Chain { links: Frozen.of(Links.empty), size: 0 }
}

// The oldest comes first.
pub spec fn Chain.items(self) -> [T] {
  claim result.size == @size

  @links.items()
}

pub fn Chain.push(edit self, take item: T) {
  claim @items() == (old self).items() + [old item]

  @links = Frozen.of(Links.link(@links, item))
  @size += 1
}

pub fn Chain.to_list(self) -> List<T> {
  claim result == @items()

  @links.to_list()
}

fn Links.to_list(self) -> List<T> {
  claim result == @items()

  :link(earlier, last) = self else return []
  var items = earlier.to_list()
  items.push(last)
  items
}
