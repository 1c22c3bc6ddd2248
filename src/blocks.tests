pub fn keys_in(blocks: Blocks, id: BlockId) -> List<u64> {
  var keys = [u64(0); 64]
  size = blocks.copy_keys(id, edit keys)
  keys[..size].list()
}

// Returns the bytes that the lists really hold.
pub fn measured_bytes(edit blocks: Blocks) -> Int {
  256 * (dense_list.room(edit blocks.narrow) + dense_list.room(edit blocks.wide))
}

pub fn is_narrow(id: BlockId) -> Bool { id < wide_bit }
