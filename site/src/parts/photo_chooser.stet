// The file chooser of "Attach a photo". The range can change while it's open, and the shot's card
// can go, so it belongs to the whole page and remembers what it was opened for.
import browser
import ../rules/camera { Shot }
import ../rules/catalog { Catalog }
import ../store
import ./photos

data Request { key id: Int, shot: Shot, seen: Catalog }

var requests = List<Request>()
var next_id = 0

pub fn choose_photo(shot: Shot) {
  @requests.push(Request { id: @next_id, shot, seen: store.catalog })
  @next_id += 1
}

fn finish(request: Request, chosen: File?) {
  if chosen is some(file) { photos.attach_photo(request.shot, request.seen, file) }
  @requests.retain(it => it.id != request.id)
}

pub view PhotoChooser() {
  for request in @requests {
    <input
      type="file"
      accept="image/*"
      aria-label="Photo to attach"
      hidden
      on.mount={element.show_picker()}
      on.change={finish(request, event.files.first())}
      on.cancel={finish(request, none)}
    />
  }
}
