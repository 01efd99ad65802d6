test "it agrees with a plain set, on both sides of each number" (numbers: List<i32>) {
  var set = NumberSet()
  for number in numbers { set.add(number) }

  for number in numbers {
    for step in [-1024, -1, 0, 1, 1024] {
      near = Int(number) + step
      expect set.has(near) == numbers.any(added => added == near)
    }
  }
}
