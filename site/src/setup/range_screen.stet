// The options that the sofa is sold in.
import icons { Icon }
import ../outline/add_dialog { AddDialog }
import ../parts/removing
import ../parts/words
import ../rules/catalog { tidy_name }
import ../rules/range { Choice }
import ../rules/variant { Feature }
import ../store
import ./looks { FabricLook, LegLook, SizeLook }

table heading_for(feature: Feature) -> Str {
  :size   => "Sizes"
  :fabric => "Fabrics"
  :legs   => "Legs"
}

table noun_for(feature: Feature) -> Str {
  :size   => "size"
  :fabric => "fabric"
  :legs   => "leg style"
}

pub view RangeScreen() {
  <div class="screen">
    <header class="caption">
      <hgroup>
        <h2 class="headline">"What is the sofa sold in?"</h2>
        <p class="muted">
          "Two options never match, however alike they're drawn. Their looks are for the sketches."
        </p>
      </hgroup>
      <label class="range-name">
        "Name of the range"
        <input
          value={store.catalog.name}
          on.change={store.change(it => it.name = tidy_name(value))}
        />
      </label>
    </header>
    <Unlisted/>
    // The fabrics go last, since there are so many more of them.
    for feature in [Feature.size, :legs, :fabric] key feature { <Options feature={feature}/> }
  </div>
}

view Unlisted() {
  var is_adding = false
  live count = store.catalog.unlisted_count()

  if @count > 0 {
    <div class="sheet caption unlisted">
      <span>
        "{words.counted(@count, "combination")} of these options {if @count == 1 { "has" } else { "have" }} no listing."
      </span>
      <button type="button" class="primary" on.click={@is_adding = true}>"Add variants…"</button>
    </div>
  }
  if @is_adding { <AddDialog on.close={@is_adding = false}/> }
}

view Options(feature: Feature) {
  var typed = ""

  fn add() {
    name = copy @typed
    if store.change(it => _ = it.add_option(feature, name)) { @typed = "" }
  }

  <section aria-label={heading_for(feature)}>
    <header class="caption">
      <h3>{heading_for(feature)}</h3>
      <form on.submit={add()}>
        <input
          aria-label="New {noun_for(feature)}"
          placeholder="New {noun_for(feature)}"
          value={edit @typed}
        />
        <button aria-label="Add {noun_for(feature)}"><Icon name={icons.plus}/>"Add"</button>
      </form>
    </header>
    <ul class="options" tabindex="-1">
      for choice in store.catalog.range.choices(feature) {
        <OptionCard feature={feature} choice={choice}/>
      }
    </ul>
    if store.catalog.range.choices(feature).is_empty() {
      <p class="muted">"Add at least one {noun_for(feature)}."</p>
    }
  </section>
}

view OptionCard(feature: Feature, choice: Choice) {
  <li class="sheet option">
    <div class="title">
      <input
        aria-label="Name of {choice.name}"
        value={choice.name}
        on.change={store.change(it => it.rename_option(feature, choice.id, value))}
      />
      <button
        type="button"
        class="ghost icon"
        aria-label="Remove {choice.name}"
        data-tip="Remove, with its listings"
        on.click={removing.remove(choice.name, :option(feature, choice.id))}
      >
        <Icon name={icons.trash_2}/>
      </button>
    </div>
    match feature {
      :size => <SizeLook id={choice.id}/>
      :fabric => <FabricLook id={choice.id}/>
      :legs => <LegLook id={choice.id}/>
    }
  </li>
}
