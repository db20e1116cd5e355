// The bar that sets the pace, the year and the light.
import icons { Icon }
import ../life/country { first_year, last_year }
import ../world { Pace }
import ./session

pub view Timeline() {
  <div class="timeline sheet">
    <div class="segmented" role="group" aria-label="Pace">
      <PaceButton pace={:paused} label="Pause" icon={icons.pause}/>
      <PaceButton pace={:steady} label="Play" icon={icons.play}/>
      <PaceButton pace={:fast} label="Fast" icon={icons.fast_forward}/>
    </div>
    <input
      type="range"
      aria-label="Year"
      min={first_year}
      max={last_year}
      value={session.wanted_year}
      on.input={session.slide_to(value)}
    />
    <Toggle
      label="Low sun"
      tip="Bring out the old boundaries"
      icon={icons.sunset}
      is_on={session.settings.is_sun_low}
      on.click={session.toggle_low_sun()}
    />
    <Toggle
      label="Holdings"
      tip="Color each field by its household"
      icon={icons.users}
      is_on={session.settings.shows_owners}
      on.click={session.toggle_owners()}
    />
  </div>
}

view Toggle(label: Str, tip: Str, icon: icons.Drawing, is_on: Bool, ...button) {
  <button class="ghost" aria-label={label} data-tip={tip} aria-pressed={is_on} ...>
    <Icon name={icon}/>
    <span class="wide-only">{label}</span>
  </button>
}

view PaceButton(pace: Pace, label: Str, icon: icons.Drawing) {
  <button
    class="icon"
    aria-label={label}
    data-tip={label}
    aria-pressed={session.settings.pace == pace}
    on.click={session.set_pace(pace)}
  >
    <Icon name={icon}/>
  </button>
}
