// Converts between a list of indexes and a mask, which has a Bool for every index.

must not panic

// Says for each index below `size` whether it's one of these.
pub fn mask_of(indexes: [Size], size: Size) -> List<Bool> {
  proved require every index in indexes { index < size }
  claim result.size == size and every i in 0..size { result[i] == indexes.has(i) }

  var mask = List.filled(size, false)
  for index in indexes { mask[index] = true }

  mask
}

pub fn omitted_indexes(is_kept: [Bool]) -> List<Size> {
  claim every index in result { index < is_kept.size and not is_kept[index] }
  claim every index in 0..is_kept.size { is_kept[index] or result.has(index) }
  claim every i in 1..result.size { result[i - 1] < result[i] }

  var omitted = List<Size>()
  for index, kept in is_kept {
    if not kept { omitted.push(index) }
  }

  omitted
}
