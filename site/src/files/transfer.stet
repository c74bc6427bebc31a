// Text files on their way into and out of the browser.
import ../rules/text_file { FileProblem }

// A full range is far smaller than this, and a photo chosen by mistake needn't be read.
const largest_file = 10_000_000

pub fn read_text(file: File) -> Text {
  text = if Files.size(file) > largest_file { none } else { await Files.read_text(file) }
  text else fail FileProblem { message: "That isn't a UTF-8 text file of up to 10 MB." }
}

pub fn download(name: Str, content_type: Str, text: Str) {
  Files.download(Files.from_bytes(name, content_type, text))
}
