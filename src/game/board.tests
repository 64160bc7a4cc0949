type Action = walk(Direction) | spade | jump | undo

fn Board.act(edit self, action: Action) {
  match action {
    :walk(direction) => @walk(direction)
    :spade => @toggle_spade()
    :jump => @jump_to_next_hill()
    :undo => @undo()
  }
}

fn after(actions: [Action]) -> Board {
  var board = Board(Torus { side: 4 }, [0, 3, 5, 10])
  for action in actions { board.act(action) }
  board
}

test "walking with the spade out changes nothing" {
  board = after([:walk(:north), :walk(:west)])
  expect board.cursor == 15 and board.repair.size() == 0
}

test "the spade pushes a hill along, and comes out when two meet" {
  expect after([:spade, :walk(:east)]).hills() == [1, 3, 5, 10]
  board = after([:spade, :walk(:east), :walk(:south), :walk(:south)])
  expect board.hills() == [3, 10] and board.repair.size() == 2
}

test "a path can cross the seam" { expect after([:spade, :walk(:west)]).hills() == [5, 10] }

test "the spade doesn't go in on bare grass" { expect not after([:walk(:east), :spade]).is_digging }

test "going back over an edge flips it back" {
  expect after([:spade, :walk(:east), :walk(:west)]).repair.size() == 0
}

test "undo brings back two hills that had met" {
  expect after([:spade, :walk(:west), :jump, :undo]) == after([:spade])
  expect after([:undo]) == after([])
}

test "a jump visits each hill in turn, and digs nothing" {
  expect after([:spade, :jump]) == after([:walk(:west)])
  expect after([:jump, :jump, :jump]).cursor == 10
  expect after([:jump, :jump, :jump, :jump]).cursor == 0
}

test "the spade is always on a hill, and undo leads back to the start" (actions: List<Action>) {
  var board = after([:spade])
  for action in actions {
    board.act(action)
    expect not board.is_digging or board.hills().has(board.cursor)
  }

  for _ in actions { board.undo() }
  expect board.repair.size() == 0 and board.hills() == board.first_hills
}
