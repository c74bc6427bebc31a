// The camera views, and the features that each one reveals.
import icons { Icon }
import ../parts/words
import ../rules/camera { Camera, Lighting }
import ../rules/variant { Feature, appearance }
import ../sketch/sketch { Sketch }
import ../store
import ./model { model_sofa }

pub view CamerasScreen() {
  <div class="screen">
    <header class="caption">
      <hgroup>
        <h2 class="headline">"What does each view give away?"</h2>
        <p class="muted">
          "Every listing shows one picture in each view. A borrowed picture is accurate only if all the features that are ticked here match."
        </p>
      </hgroup>
      <button type="button" class="primary" on.click={store.change(it => it.add_camera())}>
        <Icon name={icons.plus}/>"Add a view"
      </button>
    </header>
    <div class="cameras" tabindex="-1">
      for at, camera in store.catalog.cameras { <CameraCard camera={camera} at={at}/> }
    </div>
  </div>
}

view CameraCard(camera: Camera, at: Int) {
  fn change(make_change: fn(edit Camera)) {
    store.change(it => if edit it.camera(camera.id) is some(found) { make_change(edit found) })
  }

  fn remove() {
    store.change_and_tell("Removed {camera.name} and its shots.", it => it.remove_camera(camera.id))
  }

  <section class="sheet camera" aria-label={camera.name}>
    <Sketch sofa={model_sofa(store.catalog.range)} reveals={camera.reveals}/>
    <div class="title">
      <input
        aria-label="Name of {camera.name}"
        value={camera.name}
        on.change={store.change(it => it.rename_camera(camera.id, value))}
      />
      <button
        type="button"
        class="ghost icon"
        aria-label="Remove {camera.name}"
        data-tip="Remove"
        on.click={remove()}
      >
        <Icon name={icons.trash_2}/>
      </button>
    </div>
    <fieldset>
      <legend>"Reveals"</legend>
      for feature in Feature.all key feature {
        <label>
          <input
            type="checkbox"
            aria-label="{camera.name} reveals {feature.name}"
            checked={camera.reveals.has(feature)}
            on.change={change(it => it.reveals.set(feature, checked))}
          />
          {feature.label}
        </label>
      }
    </fieldset>
    <div class="costs">
      <label>
        "Lighting"
        <select
          aria-label="Lighting for {camera.name}"
          value={camera.lighting}
          on.change={change(it => it.lighting = value)}
        >
          for lighting in Lighting.all key lighting {
            <option value={lighting.name}>{lighting.label}</option>
          }
        </select>
      </label>
      <label>
        "Minutes a shot"
        <input
          inputmode="numeric"
          aria-label="Minutes a shot for {camera.name}"
          value={camera.minutes}
          on.change={change(it => it.minutes = value)}
        />
      </label>
    </div>
    <Coverage camera={camera} at={at}/>
  </section>
}

view Coverage(camera: Camera, at: Int) {
  live wanting =
    store.audit.findings.filter(it => it.gallery.showings.get(at)?.verdict != :accurate)
  live lacking = Set.of(@wanting.map(it => appearance(camera.reveals, it.listing.variant))).size

  <p class="coverage" data-verdict={if @lacking == 0 { "accurate" } else { "misleading" }}>
    <span class="mark"></span>
    if @lacking == 0 {
      "No listing lacks this view."
    } else {
      "{words.counted(@lacking, "more shot")} would cover the {words.listings(@wanting.size)} without an accurate one."
    }
  </p>
}
