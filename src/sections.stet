// How the sections of the summary are written, for summary.stet and audit_summary.stet.
import decimal
import ./catalog { Catalog }

// A damaged log may have a line for every record, so a section is never held whole. But a call of
// `add` for each line would be slower.
const batch_size = 1 << 16

// Writes the title, and then indents each line that `fill` gives, or else says "none".
pub fn write<E>(title: Str, add: fn([u8]) fails E, fill: fn(fn(Str) fails E) fails E) {
  var text = "\n{title}:", is_empty = true
  fill(line => {
    is_empty = false
    text.add("\n  {line}")
    if text.size >= batch_size {
      add(text)
      text.clear()
    }
  })

  text.add(if is_empty { " none\n" } else { "\n" })
  add(text)
}

// People see the first byte and the last, as in a layouts file's ranges.
pub fn span(start: Size, end: Size) -> Text { "bytes {start}..{end - 1}" }

// A reading of the record that begins at `start`. Its layout has to have that reading.
pub fn value_text(catalog: Catalog, log: [u8], layout: Size?, start: Size, reading: Size) -> Text {
  source = catalog.source(layout, reading) else panic("a listed record has the reading")
  decimal.text(source.value(log, start), catalog.readings[reading].decimals)
}
