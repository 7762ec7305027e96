// A merge's questions can stay open while another tab changes either card.
import json
import test_tabs { css }
import ../page_fixtures {
  lane, merge, on_the_board, open_copy, pick_to_merge, save_elsewhere, saved_board, saved_text,
}
import ../rules/boards { Board }
import ../rules/fixtures { money_back_in_review, search, three_ready }

with test_tabs

type Meanwhile = merged_away | removed | finished

test "a yes changes nothing, and says so, once another tab has taken either card off" {
  set_time_limit(120s)
  var board = three_ready()
  (title, at, rest) = each(("Refunds", 0, "Money back"), ("Money back", 2, "Refunds"))
  event = each(Meanwhile.all)
  if event == :finished { board.cards[at].stage = :review }
  tab = on_the_board(board, day: 1)
  tab.click("Edit Money back")
  pick_to_merge(tab, "Refunds")

  other = open_copy(tab, "/?screen=board")
  match event {
    :merged_away => merge(other, title, rest)
    :removed => {
      other.click("Edit {title}")
      other.click("Remove card")
    }
    :finished => other.click("Send {title} to Done")
  }

  saved = saved_text(other)
  is_heard = each(true, false)
  save_elsewhere(tab, saved_board(other), is_heard: is_heard)
  tab.click("Merge")

  // Until it hears, this tab has Refunds in Review, and so asks who built Money back.
  if not is_heard and board.cards[0].stage == :review { tab.click("Merge") }
  expect saved_text(tab) == saved and tab.is_disabled("Undo")
  expect tab.is_visible(
    "One of those cards has been removed, merged away or finished, so nothing was changed."
  )
  expect lane(tab, :ready).has(rest) and not lane(tab, :ready).has(title)
}

test "a merge goes by the cards as they are when the answer comes" {
  var board = three_ready()
  tab = on_the_board(board, day: 1)
  tab.click("Edit Money back")
  pick_to_merge(tab, "Refunds")
  board.cards[2].parts.push(search)
  save_elsewhere(tab, board, is_heard: each(true, false))
  tab.click("Merge")
  expect lane(tab, :ready) == ["Refunds", "Billing", "Search", "Emails", "Filters", "Search"]
}

test "a yes doesn't take work into Review unasked, if another tab has just sent the card there" {
  var board = money_back_in_review()
  tab = on_the_board(Board { ..board, cards: three_ready().cards }, day: 1)
  tab.click("Edit Refunds")
  pick_to_merge(tab, "Money back")
  is_heard = each(true, false)
  save_elsewhere(tab, board, is_heard: is_heard)
  tab.click("Merge")
  expect saved_text(tab) == json.encode(board)
  expect tab.is_visible("Who built Refunds?") == is_heard
  expect tab.is_visible(
    "One of those cards has just moved, so nothing was changed. Merge them again."
  ) != is_heard
}

test "neither the ticks nor the merge is saved if either card goes while the team is asked" {
  var board = money_back_in_review()
  tab = on_the_board(board, day: 1)
  merge(tab, "Refunds", "Money back")
  board.cards[each(0, 2)].is_removed = true
  save_elsewhere(tab, board, is_heard: each(true, false))
  tab.click("Merge")
  expect saved_text(tab) == json.encode(board)
  expect tab.has_text(css(".toasts"), "so nothing was changed.")
}
