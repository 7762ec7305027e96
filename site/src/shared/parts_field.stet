import text_search
import unicode
import widgets/combobox { MultiSelect, Option }
import ../rules/edits { is_same_name }
import ../state

// Picks parts of the product by name, or names new ones.
pub view PartsField(label: Str, hint: Str, edit names: List<Text>) {
  var typed = ""

  // MultiSelect gives Enter to its first option, so that's always what was typed, even if it's
  // blank. It has no value, since the list would leave it out if that name were already chosen.
  live entered = Option { value: "", label: as_saved(@typed) }
  live matches = state.parts.filter(
    part => part.name != @entered.label and text_search.contains(part.name, @typed)
  )

  <div class="field">
    <label for="parts">{label}</label>
    <MultiSelect
      id="parts"
      allows_custom={true}
      chosen={@names.map(name => option(name))}
      options={[@entered] + @matches.map(part => option(part.name))}
      on.search={@typed = value}
      on.change={@names = names_in(value)}
    >
      view row(it) {
        if it.label.is_empty() {
          <span class="muted">"Type a name, or pick one"</span>
        } else {
          {it.label}
        }
      }
    </MultiSelect>
    <small class="muted">{hint}</small>
  </div>
}

fn option(name: Str) -> Option { Option { value: name, label: name } }

// A part that the board already has keeps its own capitals.
fn as_saved(name: Str) -> Text {
  state.board.parts.first_where(part => is_same_name(part.name, name))?.name else unicode.trim(name)
}

fn names_in(options: [Option]) -> List<Text> {
  var names = List<Text>()
  for name in options.map(it => as_saved(it.label)) {
    if not name.is_empty() and not names.any(it => is_same_name(it, name)) { names.push(name) }
  }

  names
}
