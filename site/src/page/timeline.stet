// The bar that sets the pace, the year and the light.
import icons { Icon }
import ../life/country { first_year, last_year }
import ../world { Pace }
import ./session

pub view Timeline() {
  <div class="timeline sheet">
    <div class="segmented" role="group" aria-label="Pace">
      <PaceButton pace={:paused} label="Pause" icon={icons.pause}/>
      <PaceButton pace={:steady} label="Play" icon={icons.play}/>
      <PaceButton pace={:fast} label="Fast" icon={icons.fast_forward}/>
    </div>
    <input
      type="range"
      aria-label="Year"
      min={first_year}
      max={last_year}
      value={session.wanted_year}
      on.input={session.go_to(value)}
    />
    <button
      class="ghost"
      aria-pressed={session.settings.is_sun_low}
      on.click={session.toggle_low_sun()}
    >
      <Icon name={icons.sunset}/>
      <span>"Low sun"</span>
    </button>
  </div>
}

view PaceButton(pace: Pace, label: Str, icon: icons.Drawing) {
  <button
    class="icon"
    aria-label={label}
    data-tip={label}
    aria-pressed={session.settings.pace == pace}
    on.click={session.set_pace(pace)}
  >
    <Icon name={icon}/>
  </button>
}
