// Copies of the board that the team can keep outside this browser.
import browser
import icons { Icon }
import storage
import uploads
import widgets/dialog
import widgets/toasts
import ./rules/files
import ./state

// The slot copies an unreadable board to this key before it saves over it.
const unread_key = "board.unread"

pub view FileButtons() {
  <button
    class="ghost icon"
    aria-label="Download the board"
    data-tip="Download the board"
    on.click={download()}
  >
    <Icon name={icons.download}/>
  </button>
  <uploads.FileButton
    class="ghost icon"
    aria-label="Open a board"
    data-tip="Open a board from a file"
    accept=".json,application/json"
    multiple={false}
    on.files={for file in value { open_file(file) }}
  >
    <Icon name={icons.folder_open}/>
  </uploads.FileButton>
}

fn download() {
  Files.download(File([files.write_file(state.board)], "two-by-two-{state.calendar_day}.json"))
}

action open_file(file: File) {
  skip if running

  (name, edition) = (Files.name(file), state.edition)
  text = await Files.read_text(file) else ""  // One that isn't text is refused like an empty one.
  opened = files.read_file(text) catch refusal {
    toasts.show("{name} wasn't opened. {refusal.reason}", kind: :error, duration: 15s)
    return
  }

  is_sure = await dialog.confirm(
    "Open {name}?",
    detail: "Its people, cards and recorded days will replace all of those on this board.",
    accept: "Replace the board",
    is_destructive: true,
  )
  if is_sure { state.submit(:open_file(opened), edition) }
}

pub view UnreadNotices() {
  var texts = List<Text>()
  live other_tabs = storage.watch("board", on.outside_change: @texts = unread_texts())

  task look_for_them {
    restart on state.is_unreadable

    if state.is_unreadable { make_room() }
    @texts = unread_texts()
  }

  action dismiss(text: Text) {
    skip if running

    is_sure = await dialog.confirm(
      "Dismiss the unreadable board?",
      detail: "It will be deleted from this browser, so download it first if you might need it.",
      accept: "Delete it",
      is_destructive: true,
    )
    if is_sure { delete_unread(text) }
    @texts = unread_texts()
  }

  <div>
    for at, text in @texts key at {
      <p class="notice unread">
        if state.is_unreadable and at == @texts.size - 1 {
          "Your saved board couldn't be read, so this is the sample."
        } else {
          "A board that was saved earlier couldn't be read."
        }
        <span class="row">
          <button class="small" on.click={Files.download(File([text], "unreadable-board.json"))}>
            "Download it"
          </button>
          <button class="small ghost" on.click={dismiss(text)}>"Dismiss"</button>
        </span>
      </p>
    }
  </div>
}

// Those that were moved aside are numbered from the oldest.
fn numbers_in_use() -> List<Int> {
  Storage.keys(:local).filter_map(key => key.strip_prefix("{unread_key}.")?.to_int()).sorted()
}

fn unread_keys() -> List<Text> {
  var keys = numbers_in_use().map(number => "{unread_key}.{number}")
  keys.push(unread_key)
  if state.is_unreadable { keys.push("board") }
  keys
}

fn unread_texts() -> List<Text> { unread_keys().filter_map(key => Storage.get(:local, key)) }

// Moves aside an earlier unreadable board, which the slot would overwrite with this one.
pub fn make_room() {
  earlier = Storage.get(:local, unread_key) else return
  number = (numbers_in_use().last() else 0) + 1
  if Storage.set(:local, "{unread_key}.{number}", earlier) {
    _ = Storage.set(:local, unread_key, none)
  }
}

pub fn delete_unread(text: Str) {
  for key in unread_keys() {
    if Storage.get(:local, key) == text { _ = Storage.set(:local, key, none) }
  }
}
