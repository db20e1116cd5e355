// The tools, and a line about the one that's in hand.
import browser { document }
import icons { Icon }
import widgets/dialog
import ../life/country { last_year }
import ./session
import ./tools { Tool }

table icon_of(tool: Tool) -> icons.Drawing {
  :touch                  => icons.pointer
  :hamlet                 => icons.house
  :pestilence             => icons.skull
  :loam or :clay or :sand => icons.circle
  :hill                   => icons.mountain
  :hollow                 => icons.arrow_down_to_line
  :stream                 => icons.waves
}

fn hint() -> Text {
  (tool, report) = (session.tool, session.report)
  if report.signposts.is_empty() and tool.brush is none {
    return "Paint the land as you like, and then found a hamlet. The years begin with the first."
  }

  if report.is_choosing {
    ask = "Touch the other field, of another household in this village."
    return if report.is_past { "{ask} History will take a new turn from here." } else { ask }
  }

  if report.year == last_year {
    return "Enclosure has come, and the record is closed. You can go back to any year."
  }

  if tool != :touch and report.is_past {
    return "{tool.hint} History will take a new turn from here."
  }

  if tool.brush is none { tool.hint } else { "{tool.hint} The years wait while you paint." }
}

fn start_over() {
  detail = "This country and its history will be forgotten."
  if await dialog.confirm("Begin in a new forest?", detail: detail, accept: "Begin") {
    session.start_over()
  }
}

// On a narrow screen the tools are in a row, which a mouse's wheel wouldn't scroll by itself.
fn scroll_row(event: PointerEvent) { document.element("div.toolbox").scroll_by(left: event.dy) }

pub view Toolbox() {
  <div class="toolbox sheet" role="group" aria-label="Tools" on.wheel={scroll_row(event)}>
    for tool in Tool.all {
      <button
        class="ghost tool-{tool.name}"
        aria-pressed={session.tool == tool}
        on.click={session.pick_up(tool)}
      >
        <Icon name={icon_of(tool)}/>
        {tool.label}
      </button>
    }
    <button
      class="ghost undo"
      aria-keyshortcuts="Control+Z Meta+Z"
      disabled={not session.report.can_undo}
      on.click={session.undo()}
    >
      <Icon name={icons.undo_2}/>"Undo"
    </button>
    <button class="ghost" on.click={await start_over()}>
      <Icon name={icons.trees}/>"New forest"
    </button>
  </div>
  if session.tool != :touch or session.report.descent is none or session.report.is_choosing {
    <p class="hint">{hint()}</p>
  }
}
