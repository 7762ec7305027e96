import text_search
import widgets/combobox { MultiSelect, Option }
import ../state

// Picks parts of the product by name, or names new ones.
pub view PartsField(label: Str, hint: Str, edit names: List<Text>) {
  var typed = ""
  live matches = state.parts.filter(part => text_search.contains(part.name, @typed))

  <div class="field">
    <label for="parts">{label}</label>
    <MultiSelect
      id="parts"
      allows_custom={true}
      chosen={@names.map(name => option(name))}
      options={@matches.map(part => option(part.name))}
      on.search={@typed = value}
      on.change={@names = value.map(it => it.label)}
    />
    <small class="muted">{hint}</small>
  </div>
}

fn option(name: Str) -> Option { Option { value: name, label: name } }
