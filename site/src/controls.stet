// The buttons around the picture, and what the viewer has chosen with them.
import icons { Icon }
import widgets/menus
import widgets/shortcuts { Command }
import ./designs { Design }
import ./inbox
import ./landscape { Tally }
import ./ledger
import ./tab_sync
import ./time_controls
import ./tools { Tool }

pub var tool = Tool.wind
pub var shows_load = true

// Bare ground is only good for drawing on.
fn choose(design: Design) {
  inbox.add(:start(:show(design)))
  if design == :bare { @tool = :stone }
}

var listener = shortcuts.Listener()

type Shortcut = pick(Tool) | pause | sweep

pub fn press_key(event: KeyEvent) {
  var commands = Tool.all.map(choice => {
    Command { id: Shortcut.pick(choice), label: choice.label, keys: choice.key }
  })

  commands.push(Command { id: :pause, label: "Pause", keys: "p" })
  commands.push(Command { id: :sweep, label: "Sweep", keys: "s" })
  shortcut = @listener.press(event, commands) else return
  match shortcut {
    :pick(choice) => @tool = choice
    :pause => if not event.repeat { time_controls.switch_pause() }
    :sweep => if not event.repeat { inbox.add(:sweep) }
  }
}

table icon_of(choice: Tool) -> icons.Drawing {
  :wind   => icons.wind
  :rain   => icons.cloud_rain
  :chisel => icons.pickaxe
  :stone  => icons.mountain
  :cap    => icons.hard_hat
  :seam   => icons.layers
  :crack  => icons.zap
  :erase  => icons.eraser
}

// `drawings` has the numbers of the viewer's own.
pub view Header(tally: Tally, drawings: [Int], is_breezy: Bool) {
  <header>
    <div class="title">
      <h1>"Weathering an Arch"</h1>
      <ledger.Ledger tally={tally}/>
    </div>
    <div class="glass">
      <menus.Menu class="ghost">
        view label() { <Icon name={icons.box}/> "New block" }
        for design in Design.all {
          <menus.MenuItem on.click={choose(design)}>{design.label}</menus.MenuItem>
        }
        if not drawings.is_empty() { <hr/> }
        for number in drawings {
          <menus.MenuItem on.click={inbox.add(:start(:bring_back(number)))}>
            "Drawing {number}"
          </menus.MenuItem>
        }
      </menus.Menu>
      <button
        class="ghost"
        data-tip="Put this block back as it was drawn"
        on.click={inbox.add(:start(:start_again))}
      >
        <Icon name={icons.rotate_ccw}/>
        "Again"
      </button>
      <button
        class="ghost"
        aria-keyshortcuts="s"
        data-tip="Clear the heaps of sand away"
        data-tip-keys="s"
        on.click={inbox.add(:sweep)}
      >
        <Icon name={icons.brush_cleaning}/>
        "Sweep"
      </button>
      <Switch
        label="Breeze"
        tip="Let the weather work by itself"
        icon={icons.cloud_sun}
        is_on={is_breezy}
        on.flip={inbox.add(:switch_breeze)}
      />
      <Switch
        label="Load"
        tip="Show the lines of load"
        icon={icons.spline}
        is_on={@shows_load}
        on.flip={@shows_load = not @shows_load}
      />
    </div>
  </header>
}

view Switch(label: Str, tip: Str, icon: icons.Drawing, is_on: Bool, on.flip) {
  <button class="ghost" aria-pressed={is_on} data-tip={tip} on.click={on.flip()}>
    <Icon name={icon}/>
    {label}
  </button>
}

pub view Toolbar() {
  <footer>
    if tab_sync.is_refused {
      <p class="unkept" role="alert">"Not saved: drawings won't outlast this page."</p>
    }
    <p class="hint" role="status">
      if time_controls.is_replaying {
        <strong class="replaying">"Replaying"</strong> " {@tool.hint}"
      } else if time_controls.is_paused and @tool.needs_time() {
        "{@tool.label} does nothing until you press Play."
      } else {
        {@tool.hint} if @tool.draws { " The weather waits until you pick Wind, Rain or Chisel." }
      }
      <span class="keys">"Aim with the arrow keys, or faster with Shift, and hold Space."</span>
    </p>
    <div class="dock">
      <time_controls.Panel/>
      <div class="toolbar">
        <ToolGroup name="Weather" choices={Tool.all.filter(choice => not choice.draws)}/>
        <ToolGroup name="Draw" choices={Tool.all.filter(choice => choice.draws)}/>
      </div>
    </div>
  </footer>
}

view ToolGroup(name: Str, choices: [Tool]) {
  <div class="glass" role="group" aria-label={name}>
    for choice in choices {
      <button
        class="ghost"
        aria-pressed={choice == @tool}
        aria-keyshortcuts={choice.key}
        data-tip={choice.label}
        data-tip-keys={choice.key}
        on.click={@tool = choice}
      >
        <Icon name={icon_of(choice)}/>
        {choice.label}
      </button>
    }
  </div>
}
