// Which step of the search is showing, and its playback.
import ./album
import ./rules/layout { Layout }
import ./rules/progress { cut_short }
import ./rules/replay { Frame, Replay, Step }
import ./rules/route { Route }

pub table Speed | label: Str | times: Int {
  normal        | "1×"       | 1
  fast          | "3×"       | 3
  fastest       | "10×"      | 10
}

// This is none for the result. It names a step, and doesn't count them, so that a change of pin or
// width leaves the search at the same picture.
var place: Step? = none

pub var is_playing = false
pub var speed = Speed.normal

pub live replay = Replay(album.gallery)
pub live last_position = @replay.steps.size
pub live position = @place.map(step => @replay.position_of(step)) else @last_position
pub live step = @replay.steps.get(@position)
pub live frame = @step.map(step => @replay.frame(step))

// The last stop whose best route has been chosen.
pub live decided = match @step {
  some(Step { end, attempt }) => if attempt is none { end } else { end - 1 }
  none => album.gallery.pictures.size
}

// The search's route at this step, and fill-as-you-go's up to the same picture.
pub live route = @frame?.route else album.best?.route else Route {}
live whole_greedy = album.greedy?.route else Route {}
pub live greedy = cut_short(album.gallery, @whole_greedy, @route.end())

// The two layouts as they're drawn at this step.
pub live search_layout = match @frame {
  some(_) => layout.of(album.gallery, @route)
  none => album.best else Layout {}
}

pub live greedy_layout = match @frame {
  some(_) => @greedy.layout(album.gallery)
  none => album.greedy else Layout {}
}

live picture_ids = album.gallery.pictures.map(picture => picture.id)

// Any move by hand pauses the playback.
pub fn go_to(position: Int) {
  @is_playing = false
  @place = @replay.steps.get(max(position, 0))
}

pub fn go_to_step(step: Step) { go_to(@replay.position_of(step)) }
pub fn step_by(steps: Int) { go_to(@position + steps) }
pub fn show_result() { go_to(@last_position) }

// These two go from one picture's choice to another's, and skip the rows that are tried between.
pub fn next_choice() {
  current = @step else return
  if current.attempt is none and current.end == album.gallery.pictures.size { return show_result() }
  go_to_step(Step { end: if current.attempt is none { current.end + 1 } else { current.end } })
}

pub fn previous_choice() {
  end = @step.map(step => step.end - 1) else album.gallery.pictures.size
  go_to_step(Step { end })
}

pub fn play_or_pause() {
  if @step is none { go_to(0) }
  @is_playing = not @is_playing and @step is not none
}

pub fn set_speed(next: Speed) { @speed = next }

task play {
  run while @is_playing

  while @frame is some(frame) {
    await sleep(time_on(frame) / @speed.times)
    @place = @replay.steps.get(@replay.played_after(album.gallery, @position))
  }

  @is_playing = false
}

// Most rows lose, and the playback passes quickly over those.
fn time_on(shown: Frame) -> Duration {
  trying = shown.trying else return 1500ms
  if trying == shown.leader { 900ms } else { 300ms }
}

// A step means something else once the pictures have changed.
task leave_steps {
  restart on @picture_ids

  show_result()
}
