test "packing keeps just the chosen lanes, in order" {
  chosen = u8(each(0..256))
  row = load(List.filled_by(10, i => u64(100 + i)), 2)
  var hashes = List.filled(11, u64(7))
  end = pack(edit hashes, 3, row, chosen)
  expect hashes[..3] == [7, 7, 7]
  expect hashes[3..end] == row.filter(hash => (chosen >> Int(hash - 102)) & 1 == 1)
  expect lanes_where(k => hashes[3..end].has(row[k])) == chosen
}
