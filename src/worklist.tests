import ./helpers { unrolled }

test "a loop is finished before the places that lead to it, and each place is due once" {
  (_, paths) = unrolled("""
    entry in payload 9
    stage a
    stage b
    stage out
    route in -> a
    route a -> b
    route b -> a 50%
    route b -> out 50%
    """)
  var due = Worklist.new(paths, :backward)
  for place in [1, 0, 3, 1, 2] { due.push(u32(place)) }
  expect due.pop() == 3 and due.pop() == 2 and due.pop() == 1

  due.push(2)
  expect due.pop() == 2 and due.pop() == 0 and due.pop() is none
}
