// The fields that say how each kind of option is sketched.
import ../rules/color { Color }
import ../rules/range { FabricOption, LegOption, LegShape, SizeOption, Sofa, Weave }
import ../rules/variant { Reveals }
import ../sketch/sketch { Sketch }
import ../store
import ./model { model_sofa }

live model = model_sofa(store.catalog.range)

pub view SizeLook(id: Int) {
  fn change(make_change: fn(edit SizeOption)) {
    store.change(it => if edit it.range.sizes.first_where(size => size.id == id) is some(found) {
      make_change(edit found)
    })
  }

  size = store.catalog.range.sizes.first_where(it => it.id == id) else return

  <Sketch sofa={Sofa { ..@model, size }} reveals={Reveals { size: true }}/>
  <div class="look">
    <select
      aria-label="Seats of {size.name}"
      value={size.seats}
      on.change={change(it => it.seats = value)}
    >
      for seats in 1..=5 {
        <option value={seats}>{seats.with_noun("seat", "seats")}</option>
      }
    </select>
    <label>
      <input
        type="checkbox"
        aria-label="{size.name} has a chaise"
        checked={size.has_chaise}
        on.change={change(it => it.has_chaise = checked)}
      />
      "Chaise"
    </label>
  </div>
}

pub view FabricLook(id: Int) {
  fn change(make_change: fn(edit FabricOption)) {
    store.change(
      it => if edit it.range.fabrics.first_where(fabric => fabric.id == id) is some(found) {
        make_change(edit found)
      }
    )
  }

  fabric = store.catalog.range.fabrics.first_where(it => it.id == id) else return

  <Sketch
    sofa={Sofa { ..@model, fabric }}
    reveals={Reveals { size: true, fabric: true, legs: true }}
  />
  <div class="look">
    <select
      aria-label="Weave of {fabric.name}"
      value={fabric.weave}
      on.change={change(it => it.weave = value)}
    >
      for weave in Weave.all key weave { <option value={weave.name}>{weave.label}</option> }
    </select>
    <ColorField name={fabric.name} color={fabric.color} on.change={change(it => it.color = value)}/>
  </div>
}

pub view LegLook(id: Int) {
  fn change(make_change: fn(edit LegOption)) {
    store.change(it => if edit it.range.legs.first_where(legs => legs.id == id) is some(found) {
      make_change(edit found)
    })
  }

  legs = store.catalog.range.legs.first_where(it => it.id == id) else return

  <Sketch sofa={Sofa { ..@model, legs }} reveals={Reveals { legs: true }}/>
  <div class="look">
    <select
      aria-label="Shape of {legs.name}"
      value={legs.shape}
      on.change={change(it => it.shape = value)}
    >
      for shape in LegShape.all key shape { <option value={shape.name}>{shape.label}</option> }
    </select>
    <ColorField name={legs.name} color={legs.color} on.change={change(it => it.color = value)}/>
  </div>
}

view ColorField(name: Str, color: Color, on.change: Color) {
  <input
    type="color"
    aria-label="Color of {name}"
    value={color.hex()}
    on.change={if Color.from_hex(value) is some(chosen) { on.change(chosen) }}
  />
}
