// The catalog that's open, which is kept in the browser, and what follows from it.
import storage
import ./rules/audit { Audit }
import ./rules/catalog { read_catalog }
import ./rules/sample { sample_catalog }

live saved = storage.slot("catalog", sample_catalog(), from_text: read_catalog)

pub live catalog = @saved.value
pub live audit = Audit(@catalog)
