pub fn count<V: Owned>(rows: Rows<V>) -> Int { rows.narrow.size() + rows.wide.size() }
