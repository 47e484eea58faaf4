// The bar along the top, with the rest rule, the limits and Undo.
import icons { Icon }
import widgets/menus
import widgets/tabs
import ../desk
import ../rules/shift { RestHours }
import ../rules/wording { limit_text }
import ../screen { Screen }
import ./help { HelpDialog }
import ./limits_dialog { LimitsDialog }

pub view TopBar() {
  <header class="top-bar">
    <h1><img src="/logo.svg" alt=""/><span>"Call Shift Swap Rings"</span></h1>
    <tabs.Tabs
      id="screens"
      class="screens"
      aria-label="Screens"
      items={Screen.all}
      selected={screen.current}
      on.select={screen.show(value)}
    >
      view label(item) { {item.label} }
    </tabs.Tabs>
    <RestRule/>
    <LimitsButton/>
    <button
      class="icon ghost"
      aria-label="Undo"
      data-tip="Undo"
      disabled={not desk.can_undo}
      on.click={desk.step_back()}
    >
      <Icon name={icons.undo_2}/>
    </button>
    <button
      class="icon ghost"
      aria-label="Redo"
      data-tip="Redo"
      disabled={not desk.can_redo}
      on.click={desk.step_forward()}
    >
      <Icon name={icons.redo_2}/>
    </button>
    <MoreMenu/>
  </header>
  <LimitsThatAreOn/>
}

view MoreMenu() {
  var shows_help = false

  <menus.Menu class="icon ghost" aria-label="More">
    view label() { <Icon name={icons.ellipsis_vertical}/> }
    <menus.MenuItem on.click={@shows_help = true}>"How it works"</menus.MenuItem>
    <menus.MenuItem on.click={desk.start_empty()}>"Start an empty roster"</menus.MenuItem>
    <menus.MenuItem on.click={desk.load_example()}>"Load the example"</menus.MenuItem>
  </menus.Menu>
  if @shows_help { <HelpDialog on.close={@shows_help = false}/> }
}

view RestRule() {
  live hours: RestHours = desk.roster.rest_hours

  <label
    class="rest-rule"
    data-tip="The department's rest rule: the least time between one doctor's shifts"
  >
    <Icon name={icons.bed}/>
    "Rest"
    <input
      type="number"
      min="0"
      max="168"
      aria-label="Hours of rest between shifts"
      value={@hours}
      on.change={desk.make(:set_rest(value))}
    />
    "h"
  </label>
}

view LimitsButton() {
  var is_open = false

  <button
    class="ghost"
    aria-label="Limits"
    data-tip="The department's duty-hour limits"
    on.click={@is_open = true}
  >
    <Icon name={icons.gauge}/>
    <span class="wide-only">
      if desk.roster.limits.are_off() { "Limits: off" } else { "Limits" }
    </span>
  </button>
  if @is_open { <LimitsDialog on.close={@is_open = false}/> }
}

view LimitsThatAreOn() {
  if desk.roster.limits.are_off() { return }
  <ul class="limits" aria-label="Limits that are on">
    for at, limit in desk.roster.limits.that_are_on() key at {
      <li class="badge">{limit_text(limit)}</li>
    }
  </ul>
}
