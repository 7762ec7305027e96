import icons { Icon }
import widgets/dialog
import widgets/tabs
import widgets/toasts
import widgets/tooltips
import ./backup { FileButtons, UnreadNotices }
import ./board/board_screen { BoardScreen }
import ./board/builders_question { BuildersQuestion }
import ./knowledge/knowledge_screen { KnowledgeScreen }
import ./pairs/pairs_screen { PairsScreen }
import ./rules/builders { BuildersAnswer }
import ./state
import ./team/team_screen { SampleNotice, TeamScreen }

// No handler can go around the first three to save the board. What a change may do is in
// rules/promises.stet. The last two only look after boards that couldn't be read.
claim never uses Storage.set except [
  state.submit,
  state.undo_change,
  state.redo_change,
  backup.make_room,
  backup.delete_unread,
]

// These are the changes that can erase confirmed pairs or pass them to another card, so the page
// always asks first.
claim before state.submit(wanted, _) {
  wanted is not :clear_sample | :open_file(_) | :take_back(_, _) | :merge_cards(_, _)
    or dialog.confirm returned true
}

claim before backup.delete_unread(_) { dialog.confirm returned true }

// Work needs a BuildersAnswer to enter Review, and only the question of who built it can make one.
claim never uses BuildersAnswer.new except [BuildersQuestion]

// What comes from a form or a question has to say which edition of the board that was opened on.
claim before state.change(wanted) {
  wanted is not :save_card(_, _)
    | :enter_review(_, _)
    | :card(_, :remove)
    | :merge_cards(_, _)
    | :save_person(_, _, _)
    | :person(_, :add_absence(_))
    | :take_back(_, _)
    | :clear_sample
    | :open_file(_)
}

table Screen | title: Str {
  pairs      | "Pairs"
  board      | "Board"
  knowledge  | "Knowledge"
  team       | "Team"
}

// The screen is in the query string, so any host that can serve one file can serve every screen.
view Page(edit screen: Screen = :pairs) at "/" {
  <title>"{@screen.title} · Two by Two"</title>
  <div class="app">
    <header class="top-bar">
      <span class="logo"><Icon name={icons.blend}/>"Two by Two"</span>
      <tabs.Tabs
        id="screens"
        aria-label="Screens"
        items={Screen.all}
        selected={@screen}
        on.select={@screen = value}
      >
        view label(tab) { {tab.title} }
      </tabs.Tabs>
      <div class="tools"><UndoButtons/><FileButtons/></div>
    </header>
    <main>
      <UnreadNotices/>
      <SampleNotice/>
      <tabs.Panel id="screens">
        match @screen {
          :pairs => <PairsScreen/>
          :board => <BoardScreen/>
          :knowledge => <KnowledgeScreen key={state.edition}/>
          :team => <TeamScreen/>
        }
      </tabs.Panel>
    </main>
    <dialog.ConfirmDialog/>
    <toasts.ToastList/>
    <tooltips.Tooltips/>
  </div>
}

view UndoButtons() {
  <button
    class="ghost icon"
    aria-label="Undo"
    data-tip="Undo"
    disabled={not state.can_undo}
    on.click={state.undo_change()}
  >
    <Icon name={icons.undo_2}/>
  </button>
  <button
    class="ghost icon"
    aria-label="Redo"
    data-tip="Redo"
    disabled={not state.can_redo}
    on.click={state.redo_change()}
  >
    <Icon name={icons.redo_2}/>
  </button>
}
