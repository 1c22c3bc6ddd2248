// A list with no gaps, whose memory follows its size down as well as up.

must only panic explicitly

pub type DenseList<T: Owned> { pub readonly items: List<T>, pub readonly peak_size: Size }

pub fn DenseList.new() -> DenseList<T> { DenseList { items: [], peak_size: 0 } }

pub fn DenseList.size(self) -> Size { @items.size }

pub inline fn DenseList.at(self, index: u32) -> edit T {
  require index < @items.size

  @items[index]
}

pub inline fn DenseList.get(self, index: u32) -> edit T? { @items.get(index) }

pub inline fn DenseList.prefetch(self, index: u32) { @items.prefetch(index) }

// Adds an item, and returns its index.
pub fn DenseList.push(edit self, take item: T) -> u32 {
  require @items.size < 1 << 32

  index = u32(@items.size)
  @items.push(item)
  @peak_size = max(@peak_size, @items.size)
  index
}

// Removes an item. Returns true if the last item has moved to `index` to fill the gap, and then the
// caller has to update whatever referred to it.
pub fn DenseList.swap_remove(edit self, index: u32) -> Bool {
  require index < @items.size

  _ = @items.swap_remove(index)

  // Shrinking holds the old memory and the new at once, so it waits until the new is small.
  if @items.size * 4 <= @peak_size or @items.size <= 1 {
    @items.shrink_to_fit()
    @peak_size = @items.size
  }

  index < @items.size
}
