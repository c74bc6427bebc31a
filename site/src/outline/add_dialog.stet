// Lists new variants: every combination of the options that are picked.
import text_search
import widgets/combobox { MultiSelect, Option }
import widgets/dialog
import ../parts/words
import ../rules/range { combinations }
import ../rules/variant { Feature }
import ../store

// `into` is the group to put them in. Without one, they're filed as the outline was last nested.
pub view AddDialog(into: Int? = none, on.close) {
  var sizes = List<Option>()
  var fabrics = List<Option>()
  var legs = List<Option>()
  live wanted = combinations(ids(:size, @sizes), ids(:fabric, @fabrics), ids(:legs, @legs))
  live fresh = store.catalog.unlisted(@wanted)

  fn add() {
    variants = copy @fresh
    if variants.is_empty() { return }
    news = "Added {words.listings(variants.size)}."
    if store.change_and_tell(news, it => _ = it.add_listings(variants, into: into)) { on.close() }
  }

  <dialog.Dialog aria-label="Add variants" on.close={on.close()}>
    <form on.submit={add()}>
      <h2>"Add variants"</h2>
      <p class="muted">
        "Each combination becomes a listing. Leave a field empty to take all of its options."
      </p>
      <Picker feature={:size} chosen={edit @sizes}/>
      <Picker feature={:fabric} chosen={edit @fabrics}/>
      <Picker feature={:legs} chosen={edit @legs}/>
      <p class="count" aria-live="polite">
        if @wanted.is_empty() {
          "First add a size, a fabric and a leg style under Range."
        } else if @fresh.is_empty() {
          "These are all listed already. New sizes, fabrics and legs are added under Range."
        } else {
          "{words.counted(@wanted.size, "combination")}, with {@fresh.size.with_commas()} not listed yet."
        }
      </p>
      <footer>
        <button type="button" on.click={on.close()}>"Cancel"</button>
        <button class="primary" disabled={@fresh.is_empty()}>
          "Add {words.listings(@fresh.size)}"
        </button>
      </footer>
    </form>
  </dialog.Dialog>
}

fn ids(feature: Feature, chosen: [Option]) -> List<Int> {
  store.catalog.range.ids(feature)
    .filter(id => chosen.is_empty() or chosen.any(it => it.value == "{id}"))
}

view Picker(feature: Feature, edit chosen: List<Option>) {
  var search = ""
  live options = store.catalog.range.choices(feature)
    .filter(it => text_search.contains(it.name, @search))
    .map(it => Option { value: "{it.id}", label: it.name })

  <div class="picker">
    <label for="pick-{feature.name}">{feature.label}</label>
    <MultiSelect
      id="pick-{feature.name}"
      placeholder={if @chosen.is_empty() { "All" } else { "" }}
      chosen={@chosen}
      options={@options}
      on.search={@search = value}
      on.change={@chosen = value}
    />
  </div>
}
