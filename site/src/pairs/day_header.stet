import icons { Icon }
import widgets/menus { Menu, MenuItem }
import ../shared/words
import ./day

pub view DayHeader() {
  <header class="screen-head">
    <hgroup>
      <h1>{words.day(day.date)}</h1>
      <p>{explain(day.status, day.is_today)}</p>
    </hgroup>
    <div class="row" tabindex="-1">
      if not day.is_today {
        <button on.click={day.show_today()}>"Back to today"</button>
      }
      if day.status == :proposed { <ProposalButtons/> }
      if day.status == :confirmed and not day.is_closed { <ConfirmedButtons/> }
      <button
        class="icon"
        aria-label="Previous day"
        data-tip="Previous day"
        on.click={day.step(-1)}
      >
        <Icon name={icons.chevron_left}/>
      </button>
      <button
        class="icon"
        aria-label="Next day"
        data-tip="Next day"
        disabled={not day.can_look_further}
        on.click={day.step(1)}
      >
        <Icon name={icons.chevron_right}/>
      </button>
    </div>
  </header>
}

table explain(status: day.Status, is_today: Bool) -> Str {
  :proposed   | true  => "Confirm these pairs, and the day counts toward what people know."
  :proposed   | false => "This day was never confirmed. If people paired, you can record it now."
  :confirmed  | _     => "These pairs are confirmed."
  :forecast   | _     => "This is a forecast, if each proposal is confirmed and no card moves on."
  :unrecorded | _     => "This day has passed."
}

view ProposalButtons() {
  if day.is_pairing_again {
    <button on.click={day.keep_confirmed_pairs()}>"Keep the earlier pairs"</button>
  }
  if day.has_draft { <button on.click={day.reset()}>"Drop my changes"</button> }
  <button class="primary" disabled={day.pairs.is_empty()} on.click={day.confirm()}>
    <Icon name={icons.check}/>"Confirm pairs"
  </button>
}

view ConfirmedButtons() {
  <button on.click={day.copy_pairs()}><Icon name={icons.clipboard}/>"Copy for chat"</button>
  <Menu>
    view label() { "Change pairs"<Icon name={icons.chevron_down}/> }
    if day.is_today {
      <MenuItem on.click={day.pair_again()}>"Pair again for the rest of the day"</MenuItem>
    }
    <MenuItem on.click={day.take_back()}>"Take back these pairs"</MenuItem>
  </Menu>
}
