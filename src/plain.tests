// Helpers and slow, obvious models that the tests share.

// Undoes the package's hash, so that a test can choose the hashes that a sketch sees.
pub fn visitor_with_hash(hash: u64) -> u64 {
  var n = (hash ^ (hash >> 31) ^ (hash >> 62)) *% 0x3196_42b2_d24d_8ec3
  n = (n ^ (n >> 27) ^ (n >> 54)) *% 0x96de_1b17_3f11_9089
  n = n ^ (n >> 30) ^ (n >> 60)
  (n -% 0x243f_6a88_85a3_08d3) *% 0xf1de_83e1_9937_733d
}
