import icons { Icon }
import widgets/dialog
import widgets/toasts
import widgets/tooltips
import ./pairs/pairs_screen { PairsScreen }
import ./state

view Page() {
  <div class="app">
    <header class="top-bar">
      <span class="logo"><Icon name={icons.blend}/>"Two by Two"</span>
      <div class="tools"><UndoButtons/></div>
    </header>
    <main><PairsScreen/></main>
    <dialog.ConfirmDialog/>
    <toasts.ToastList/>
    <tooltips.Tooltips/>
  </div>
}

view UndoButtons() {
  <button
    class="ghost icon"
    aria-label="Undo"
    data-tip="Undo"
    disabled={not state.can_undo}
    on.click={state.undo_change()}
  >
    <Icon name={icons.undo_2}/>
  </button>
  <button
    class="ghost icon"
    aria-label="Redo"
    data-tip="Redo"
    disabled={not state.can_redo}
    on.click={state.redo_change()}
  >
    <Icon name={icons.redo_2}/>
  </button>
}
