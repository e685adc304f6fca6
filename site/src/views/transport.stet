// The controls that walk through the search, and a caption for the step that's showing.
import icons { Icon }
import ../album
import ../narration
import ../rules/route { Route }
import ../stepper { Speed }
import ./controls { Slider }

pub view Transport(best: Route, greedy: Route) {
  live caption = match stepper.frame {
    some(frame) => narration.of_step(album.gallery, stepper.replay, frame)
    none => narration.of_result(album.gallery, best, greedy)
  }

  <section class="panel" aria-label="The search, step by step">
    <div class="controls">
      <Buttons/>
      <Slider
        aria-label="Step"
        min="0"
        max={stepper.last_position}
        value={stepper.position}
        on.input={stepper.go_to(value)}
      />
      <span class="counter">
        if stepper.frame is none {
          "Result"
        } else {
          "{stepper.position + 1} of {stepper.last_position}"
        }
      </span>
    </div>
    // Steps that play by themselves come too fast to be read aloud.
    <p id="caption" aria-live={if stepper.is_playing { "off" } else { "polite" }}>
      <b>{@caption.headline}</b>" {@caption.detail}"
    </p>
  </section>
}

view Buttons() {
  live at_start = stepper.position == 0
  live at_end = stepper.frame is none

  <div class="buttons">
    <button class="primary" on.click={stepper.play_or_pause()}>
      <Icon name={if stepper.is_playing { icons.pause } else { icons.play }}/>
      if stepper.is_playing { "Pause" } else if @at_end { "Watch the search" } else { "Play" }
    </button>
    <Move label="Previous picture" is_spent={@at_start} on.go={stepper.previous_choice()}>
      <Icon name={icons.chevrons_left}/>
    </Move>
    <Move label="Step back" is_spent={@at_start} on.go={stepper.step_by(-1)}>
      <Icon name={icons.chevron_left}/>
    </Move>
    <Move label="Step forward" is_spent={@at_end} on.go={stepper.step_by(1)}>
      <Icon name={icons.chevron_right}/>
    </Move>
    <Move label="Next picture" is_spent={@at_end} on.go={stepper.next_choice()}>
      <Icon name={icons.chevrons_right}/>
    </Move>
    <Move label="Skip to the result" is_spent={@at_end} on.go={stepper.show_result()}>
      <Icon name={icons.skip_forward}/>
    </Move>
    <select aria-label="Speed" value={stepper.speed} on.change={stepper.set_speed(value)}>
      for speed in Speed.all { <option value={speed.name}>{speed.label}</option> }
    </select>
  </div>
}

view Move(label: Str, is_spent: Bool, on.go, children: view()) {
  <button
    class="ghost icon"
    aria-label={label}
    data-tip={label}
    disabled={is_spent}
    on.click={on.go()}
  >
    children()
  </button>
}
