// Real photographs. Only a small preview of each is kept, among the browser's stored files.
import browser
import uuid
import widgets/toasts
import ../rules/camera { Shot }
import ../rules/catalog { Catalog }
import ../store

const longest_side = 720

// Attaches a file as this shot, unless it isn't a picture or there's no room for it. `seen`
// is the catalog in which the shot was chosen.
pub action attach_photo(shot: Shot, seen: Catalog, file: File) {
  queue if running

  name = Files.name(file)
  preview = await preview_of(file) else {
    toasts.show("{name} isn't a picture that this browser can read.", kind: :error)
    return
  }

  key = "photo-{uuid.v4(Random.bytes(16))}"
  if not await Storage.set_file(key, preview) {
    toasts.show("This browser has no room to keep {name}.", kind: :error)
    return
  }

  store.change(it => {
    it.check_shots(seen, [shot])
    it.record_shot(shot, name: name, file: key)
  })
}

fn preview_of(file: File) -> File? {
  bitmap = await window.create_image_bitmap(file) catch _ { return none }
  longest = max(max(bitmap.width, bitmap.height), longest_side)
  width = max(1, bitmap.width * longest_side / longest)
  height = max(1, bitmap.height * longest_side / longest)
  canvas = OffscreenCanvas(width, height)
  pen = try canvas.get_context("2d")
  pen.draw_image(bitmap, 0, 0, F64(width), F64(height))
  blob = await canvas.convert_to_blob(type: "image/webp") catch _ { return none }
  bytes = await blob.array_buffer() catch _ { return none }
  Files.from_bytes("preview", blob.type, bytes.list())
}

// It draws nothing if the preview isn't in this browser, as when the range came from a backup.
pub view Photo(stored_as: Text, name: Str) {
  var preview: File? = none

  task load {
    restart on stored_as

    @preview = none
    if await Storage.get_file(stored_as) is :found(file) { @preview = file }
  }

  if @preview is some(file) { <img class="photo" file={file} alt={name}/> }
}
