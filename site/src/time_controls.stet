// The buttons that stop time and set its pace.
import icons { Icon }

pub table Speed | label: Str | factor: F64 {
  slow          | "¼×"       | 0.25
  normal        | "1×"       | 1.0
  fast          | "4×"       | 4.0
}

pub var speed = Speed.normal
pub var is_paused = false

pub fn switch_pause() { @is_paused = not @is_paused }

pub view Panel() {
  label = if @is_paused { "Play" } else { "Pause" }

  <div class="glass time" role="group" aria-label="Time">
    <button
      class="ghost pause"
      aria-keyshortcuts="p"
      data-tip={label}
      data-tip-keys="p"
      on.click={switch_pause()}
    >
      <Icon name={if @is_paused { icons.play } else { icons.pause }}/>
      <span>{label}</span>
    </button>
    for choice in Speed.all {
      <button class="ghost" aria-pressed={choice == @speed} on.click={@speed = choice}>
        {choice.label}
      </button>
    }
  </div>
}
