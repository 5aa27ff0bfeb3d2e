const node_count = 10_000

type NodeNumber = Int where 0 <= it < node_count

fn Agenda.drain(edit self) -> List<Int> {
  var nodes = List<Int>()
  while @pop() is some(node) { nodes.push(node) }
  @next_frame()
  nodes
}

test "nodes come out once, in order, on their frame" (
  head_start: u8,
  due: List<(NodeNumber, Delay)>,
) {
  var agenda = Agenda.new(node_count)
  for _ in 0..head_start { expect agenda.drain() == [] }
  for (node, delay) in due { agenda.add(node, delay) }
  for frame in 0..2 * wheel_size {
    var expected = due.filter(entry => entry.1 == frame).map(entry => Int(entry.0)).sorted()
    expected.dedup()
    expect agenda.drain() == expected
  }
}

test "a later node can be added while a frame is under way" {
  var agenda = Agenda.new(node_count)
  for node in [5, 9_999] { agenda.add(node) }
  expect agenda.pop() == 5
  for node in [4_096, 6, 64] { agenda.add(node) }
  expect agenda.drain() == [6, 64, 4_096, 9_999]
}
