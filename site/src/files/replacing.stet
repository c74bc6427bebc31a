// Putting another range in place of the one that's open.
import widgets/dialog
import ../navigation
import ../rules/catalog { Catalog, read_catalog }
import ../rules/text_file { FileProblem }
import ../store

fn replace_catalog(next: Catalog, news: Str) {
  store.change_and_tell(news, it => it = next)
  navigation.open_row(none)
}

pub action start_over(next: Catalog, news: Text) {
  skip if running

  detail =
    "Undo can bring it back until this page is closed. To keep it for longer, save a backup first."
  if await dialog.confirm(
    "Replace {store.catalog.name}?",
    detail: detail,
    accept: "Replace",
    is_destructive: true,
  ) {
    replace_catalog(next, news)
  }
}

pub fn open_backup(text: Str) {
  opened = read_catalog(text)
    else fail FileProblem { message: "That isn't a backup from this page." }
  replace_catalog(opened, "Opened {opened.name}.")
}
