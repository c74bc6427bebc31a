// Removing listings, which takes their shots away from the others too.
import ../rules/loss { Loss }
import ../rules/outline
import ../rules/variant { Feature }
import ../store
import ./words

pub type Removal = option(Feature, id: Int) | group(id: Int) | listing(id: Int)

// Removes what the page calls `name`, tells of all that went with it, and offers to undo that.
pub fn remove(name: Str, removal: Removal) {
  store.change_and_describe(it => {
    before = copy it
    match removal {
      :option(feature, id) => it.remove_option(feature, id)
      :group(id) | :listing(id) => outline.remove(edit it.nodes, id)
    }

    news(name, removal, Loss(before, it))
  })
}

fn news(name: Str, removal: Removal, loss: Loss) -> Text {
  removed = if removal is :listing(_) {
    "Removed {name}."
  } else {
    "Removed {name} and its {words.listings(loss.listings)}."
  }

  if loss.shots == 0 { return removed }
  others = match loss.spoiled {
    0 => "no other listing lost its accuracy"
    1 => "1 other listing is no longer accurate"
    else => "{loss.spoiled.with_commas()} other listings are no longer accurate"
  }

  "{removed} {words.shots(loss.shots)} went too, and {others}."
}
