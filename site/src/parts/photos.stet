// Real photographs. Only a small preview of each is kept, among the browser's stored files.
import browser
import uuid
import widgets/toasts
import ../rules/catalog { Catalog }
import ../rules/named { NamedShot }
import ../rules/photo_library { NameTaken, Preview, Skip, add_previews, match_files, record_photo }
import ../store
import ./reports
import ./words

const longest_side = 720

// How far `add_photos` has got.
var files_done = 0
var files_chosen = 0

// Attaches a file as this shot, unless it isn't a picture, there's no room for it or another shot
// has its name.
pub action attach_photo(chosen: NamedShot, file: File) {
  queue if running

  name = Files.name(file)
  key = await store_preview(file) catch problem {
    message = if problem == :no_room {
      "This browser has no room to keep {name}."
    } else {
      "{name} isn't a picture that this browser can read."
    }

    toasts.show(message, kind: :error)
    return
  }

  is_attached = store.change(
    it => record_photo(edit it, chosen, name, key)
  ) catch NameTaken(taken) {
    message = "The file name {name} belongs to {taken.holder.title()}, so nothing was attached."
    toasts.show(message, kind: :error)
    false
  }

  if not is_attached { _ = await Storage.set_file(key, none) }
}

// Makes each file the preview of the shot that has its name in `seen`. The range isn't touched
// until they've all been read, so that it can be edited meanwhile, and they're one step to undo.
pub action add_photos(seen: Catalog, files: List<File>) {
  queue if running

  @files_done = 0
  @files_chosen = files.size

  // Matching a large library holds the page up, so first it's given time to say that it's working.
  await sleep(100ms)
  names = files.map(it => Files.name(it))
  var previews = List<Preview>(), skipped = List<(Text, Skip)>()
  for at, matched in match_files(seen, names) {
    @files_done = at
    match matched {
      :skipped(skip) => skipped.push((names[at], skip))
      :found(target) => {
        key = await store_preview(files[at]) catch skip {
          skipped.push((names[at], skip))
          continue
        }

        previews.push(Preview { target, key })
      }
    }
  }

  store.change(it => {
    for late in add_previews(edit it, previews).late {
      skipped.push((late.target.attachment.file_name(), :shot_changed))
    }
  })

  added = "Added {words.counted(files.size - skipped.size, "photo")}"
  reports.show(
    if skipped.is_empty() {
      "{added}."
    } else {
      "{added}, and skipped {skipped.size.with_commas()}."
    },
    skipped.map(((name, skip)) => "{name}: {skip.reason}"),
  )
}

pub view PhotoProgress() {
  if add_photos.running {
    <p class="alert working">
      <span role="status">"Adding photos…"</span>
      <progress aria-label="Photos read" value={@files_done} max={@files_chosen}></progress>
      "{@files_done.with_commas()} of {@files_chosen.with_commas()}"
    </p>
  }
}

// Returns the key that it's stored under.
fn store_preview(file: File) -> Text {
  preview = await preview_of(file) else fail Skip.unreadable
  key = "photo-{uuid.v4(Random.bytes(16))}"
  if not await Storage.set_file(key, preview) { fail Skip.no_room }
  key
}

fn preview_of(file: File) -> File? {
  bitmap = await window.create_image_bitmap(file) catch _ { return none }
  longest = max(max(bitmap.width, bitmap.height), longest_side)
  width = max(1, bitmap.width * longest_side / longest)
  height = max(1, bitmap.height * longest_side / longest)
  canvas = OffscreenCanvas(width, height)
  pen = try canvas.get_context("2d")
  pen.draw_image(bitmap, 0, 0, F64(width), F64(height))

  // A library's photos would fill the memory if they were left for the browser to collect.
  bitmap.close()
  blob = await canvas.convert_to_blob(type: "image/webp") catch _ { return none }
  bytes = await blob.array_buffer() catch _ { return none }
  Files.from_bytes("preview", blob.type, bytes.list())
}

// It draws nothing if the preview isn't in this browser, as when the range came from a backup.
pub view Photo(stored_as: Text, name: Str) {
  var preview: File? = none

  task load {
    restart on stored_as

    @preview = none
    if await Storage.get_file(stored_as) is :found(file) { @preview = file }
  }

  if @preview is some(file) { <img class="photo" file={file} alt={name}/> }
}
