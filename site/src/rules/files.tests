import ./fixtures { after_swapping, march }
import ./sample { sample_board }

test "any board with distinct ids comes back from its file as it was" (board: Board) {
  if board.has_distinct_ids() {
    expect read_file(write_file(board)).board == Board { ..board, replacements: 0 }
  } else {
    expect read_file(write_file(board)) fails Refusal.repeated_id
  }
}

test "the sample comes back from its file, with a title that needs escapes" {
  var board = sample_board(march(1))
  board.cards[0].title = "\"Tides\" \\ \n 潮 🌊"
  board.cards[0].reserved_reviewer = board.people[0].id
  expect read_file(write_file(board)).board == board
}

test "a file that's cut off anywhere is refused" {
  text = write_file(after_swapping())
  for size in 0..text.size {
    expect read_file(text.first_bytes(size)) fails Refusal.unreadable
  }
}

test "some other JSON doesn't open as an empty board" {
  expect read_file(
    each(`{}`, `[]`, `null`, `{"name": "site"}`, `{"people": []}`)
  ) fails Refusal.unreadable
}

test "a file that was edited by hand is refused for the right reason" {
  (before, after, refusal) = each(
    (`"id":2,"name":"Ben"`, `"id":1,"name":"Ben"`, Refusal.repeated_id),
    (`"id":2,"title"`, `"id":1,"title"`, Refusal.repeated_id),
    (`"id":2,"name":"Search"`, `"id":1,"name":"Search"`, Refusal.repeated_id),
    (`"person":3,"card":2`, `"person":1,"card":2`, Refusal.in_two_pairs),
    (`"half_life":60`, `"half_life":0`, Refusal.unreadable),
  )

  text = write_file(after_swapping()).replace(before, after)
  expect read_file(text) fails found and found == refusal
  expect read_saved(text) is none
}
