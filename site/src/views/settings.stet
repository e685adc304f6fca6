// The page's measurements, and what its last row does.
import widgets/toasts
import ../album
import ../rules/setting { Setting }
import ./controls { NumberField, Slider }

pub view Settings() {
  <div class="settings">
    for setting in Setting.all { <Measurement setting={setting}/> }
    <label>
      <input
        type="checkbox"
        role="switch"
        checked={album.gallery.fills_last_row}
        on.change={album.change((edit gallery) => gallery.fills_last_row = checked)}
      />
      "Stretch the last row"
    </label>
  </div>
}

view Measurement(setting: Setting) {
  live pixels = setting.of(album.gallery)

  <div class="measurement">
    <label>
      {setting.label}
      <NumberField entered={@pixels} on.enter={set(setting, value)}/>
    </label>
    <span class="muted">"px"</span>
    <Slider
      aria-label="{setting.label} slider"
      min={setting.least}
      max={setting.usual_most}
      value={@pixels}
      on.input={set(setting, value, gesture: setting.name)}
      // A key sends a change for each pixel, which would soon use up the steps that Undo keeps.
      on.pointerup={album.end_gesture()}
      on.blur={album.end_gesture()}
      // The arrows move this slider, and not the search.
      on.keydown={if event.key.starts_with("Arrow") { event.stop_propagation() }}
    />
  </div>
}

fn set(setting: Setting, pixels: Int, gesture: Text? = none) {
  if setting.changed(album.gallery, pixels) is some(next) {
    album.replace(next, gesture: gesture)
  } else {
    toasts.show("{setting.label} can be from {setting.least} to {setting.most} px.", kind: :warning)
  }
}
