// What the sheets and the backups have in common.
import csv

// Why a file can't be imported or opened, in words for the person who chose it.
pub data FileProblem { message: Text }

// A finished CSV file. It begins with a byte order mark, without which Excel garbles accents.
pub fn csv_text(take sheet: csv.Writer) -> Text { "\u{feff}{sheet.take_text()}" }
