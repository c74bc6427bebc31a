// The file chooser of "Attach a photo". The range can change while it's open, and the shot's card
// can go, so it belongs to the whole page and remembers what it was opened for.
import browser
import ../rules/named { NamedShot }
import ./photos

data Request { key id: Int, shot: NamedShot }

var requests = List<Request>()
var next_id = 0

pub fn choose_photo(shot: NamedShot) {
  @requests.push(Request { id: @next_id, shot })
  @next_id += 1
}

fn finish(request: Request, chosen: File?) {
  if chosen is some(file) { photos.attach_photo(request.shot, file) }
  @requests.retain(it => it.id != request.id)
}

pub view PhotoChooser() {
  for request in @requests {
    <input
      type="file"
      accept="image/*"
      aria-label="Photo to attach"
      hidden
      on.mount={element.show_picker()}
      on.change={finish(request, event.files.first())}
      on.cancel={finish(request, none)}
    />
  }
}
