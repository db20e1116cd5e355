// The descent of the field that's been touched.
import icons { Icon }
import ../life/descent { Descent, Step }
import ../report { acres }
import ../rules/register { Strip }
import ./session

// The map gets the focus, so that the keyboard's ring can pick the other field.
fn begin_exchange() {
  session.begin_exchange()
  Window.focus("map")
}

pub view DescentSheet(descent: Descent) {
  task show_marked_step {
    restart on session.report.step_cue

    // As far as there's room, the step below it comes too, and so do the areas above a first step.
    await next_draw()
    if descent.steps[0].deed == descent.deed { Window.scroll("story", 0, 0) }
    if descent.steps.first_where(step => step.deed < descent.deed) is some(below) {
      Window.scroll_into_view("step-{below.deed}")
    }

    Window.scroll_into_view("step-{descent.deed}")
  }

  <aside class="descent sheet" class.choosing={session.report.is_choosing} aria-label="Descent">
    <header>
      <h2>
        if descent.owner is some(owner) { "{owner}’s field" } else { "{descent.village}’s pasture" }
      </h2>
      <button class="ghost icon small" aria-label="Close" on.click={session.let_go()}>
        <Icon name={icons.x}/>
      </button>
    </header>
    <div id="story" class="story">
      <p>
        "{descent.area} perches, or {acres(descent.area)} acres, and a walk of {descent.walk} rods from {descent.village}."
      </p>
      if descent.owner is none {
        <p>"It belongs to the village, and to no household."</p>
      } else {
        <p>
          "The household has {acres(descent.holding.sum())} acres in {descent.holding.size.with_noun("field", "fields")}."
        </p>
        <button
          class="exchange ghost small"
          aria-pressed={session.report.is_choosing}
          on.click={begin_exchange()}
        >
          <Icon name={icons.arrow_left_right}/>"Exchange"
        </button>
      }
      <ol>
        span = descent.span()
        for step in descent.steps {
          <li id="step-{step.deed}" class.later={step.deed > descent.deed}>
            <StepButton step={step} span={span} is_shown={step.deed == descent.deed}/>
          </li>
        }
      </ol>
    </div>
  </aside>
}

// The bars of all the steps stack up into a ribbon, which narrows and widens as the field did.
view StepButton(step: Step, span: Strip, is_shown: Bool) {
  <button class="plain" aria-current={is_shown} on.click={session.pause_in(step.year)}>
    <span class="ribbon">
      <Bar strip={step.strip} span={span}/>
      if step.other is some(other) { <Bar strip={other} span={span} is_parted/> }
    </span>
    <span class="when">{step.year}</span>
    " "
    <span>
      {step.event}
      if not step.note.is_empty() { " " <small>{step.note}</small> }
    </span>
  </button>
}

view Bar(strip: Strip, span: Strip, is_parted: Bool = false) {
  ridge = 100.0 / F64(span.width())

  <span
    class="bar"
    class.parted={is_parted}
    style.left="{F64(strip.from - span.from) * ridge}%"
    style.width="{F64(strip.width()) * ridge}%"
  ></span>
}
