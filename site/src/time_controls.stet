// The buttons that stop time and set its pace, and the timeline's slider.
import icons { Icon }
import ./inbox
import ./moves { Seek }
import ./timeline { Dial, Timeline }

pub table Speed | label: Str | factor: F64 {
  slow          | "¼×"       | 0.25
  normal        | "1×"       | 1.0
  fast          | "4×"       | 4.0
}

pub var speed = Speed.normal
pub var is_paused = false

pub fn switch_pause() { @is_paused = not @is_paused }

var dial = Dial {}
var is_in_past = false

pub live is_replaying = @is_in_past and not @is_paused

pub fn show(time: Timeline) { (@dial, @is_in_past) = (time.dial(), time.is_in_past()) }

// The dial moves at once, but only for the eye, since other moves may be waiting for a frame.
fn go(seek: Seek) {
  @is_paused = true
  @dial.follow(seek)
  inbox.add(:seek([seek]))
}

// The slider's own keys would take two presses to leave the furthest second, and wouldn't pause at
// an end.
fn press_key(event: KeyEvent) {
  if event.ctrl or event.alt or event.meta { return }
  match event.key {
    "ArrowLeft" | "ArrowDown" => go(:back)
    "ArrowRight" | "ArrowUp" => go(:forward)
    "Home" => go(:first)
    "End" => go(:last)
    else => return
  }

  event.prevent_default()
}

fn as_clock(seconds: Int) -> Text { "{seconds / 60}:{(seconds % 60).zero_pad(2)}" }

expect [0, 9, 125, 720, 3600].map(as_clock) == ["0:00", "0:09", "2:05", "12:00", "60:00"]

pub view Panel() {
  label = if @is_paused { "Play" } else { "Pause" }
  (age, furthest) = (as_clock(@dial.second()), as_clock(@dial.furthest))

  <div class="glass time" role="group" aria-label="Time">
    <button
      class="ghost pause"
      aria-keyshortcuts="p"
      data-tip={label}
      data-tip-keys="p"
      on.click={switch_pause()}
    >
      <Icon name={if @is_paused { icons.play } else { icons.pause }}/>
      <span>{label}</span>
    </button>
    for choice in Speed.all {
      <button class="ghost" aria-pressed={choice == @speed} on.click={@speed = choice}>
        {choice.label}
      </button>
    }
    <p class="age"><b>{age}</b>" / {furthest}"</p>
    <div class="timeline">
      <Nudge label="Back a second" icon={icons.chevron_left} on.press={go(:back)}/>
      <input
        type="range"
        aria-label="Timeline"
        aria-valuetext="{age} of {furthest}"
        min={@dial.first}
        max={@dial.last}
        value={@dial.notch}
        on.input={go(:to(value))}
        on.keydown={press_key(event)}
      />
      <Nudge label="Forward a second" icon={icons.chevron_right} on.press={go(:forward)}/>
    </div>
  </div>
}

// Ten minutes on a phone's slider leave less than a pixel for each second.
view Nudge(label: Str, icon: icons.Drawing, on.press) {
  <button class="ghost" aria-label={label} data-tip={label} on.click={on.press()}>
    <Icon name={icon}/>
  </button>
}
