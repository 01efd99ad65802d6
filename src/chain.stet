// A first-in, first-out queue whose copies share their items. Copying one, or adding to it, takes
// the same time and memory whatever its size.

// Items are added to the back, and taken from the front, which is refilled when it runs out.
pub type Chain<T: Owned + Copy> {
  front: Frozen<Links<T>>,
  back: Frozen<Links<T>>,
  pub readonly size: Size,
}
  claim @size == @front.top_first().size + @back.top_last().size

type Links<T: Owned + Copy> = empty | link(top: T, below: Frozen<Links<T>>)

spec fn Links.top_first(self) -> [T] {
  :link(top, below) = self else return []
  [top] + below.top_first()
}

spec fn Links.top_last(self) -> [T] {
  :link(top, below) = self else return []
  below.top_last() + [top]
}

pub fn Chain.new<T: Owned + Copy>() -> Chain<T> {
  claim result.items().is_empty()

  Chain { front: Frozen.of(Links.empty), back: Frozen.of(Links.empty), size: 0 }
}

// The oldest comes first.
pub spec fn Chain.items(self) -> [T] {
  claim result.size == @size

  @front.top_first() + @back.top_last()
}

pub fn Chain.push(edit self, take item: T) {
  claim @items() == (old self).items() + [old item]

  @back = Frozen.of(Links.link(item, @back))
  @size += 1
}

pub fn Chain.pop(edit self) -> T? {
  claim if result is some(item) {
    (old self).items() == [item] + @items()
  } else {
    old @size == 0 and @size == 0
  }

  if @front is :empty {
    while @back is :link(top, below) {
      invariant @back.top_last() + @front.top_first() == (old self).items()

      @front = Frozen.of(Links.link(top, @front))
      @back = below
    }
  }

  front = copy @front
  :link(oldest, rest) = front else return none
  @front = rest
  @size -= 1
  oldest
}
