// Records that several tests use.
import ./records { Id }
import ./scenes { put }

// The ids in a line, which has spaces between them.
pub fn ids(line: Str) -> List<Id> {
  line.words().map(word => Id.of(word) else panic("not an id"))
}

// The cafe needs the tea, and the inn and the pub share the ale.
pub fn put_cafe_inn_and_pub() {
  for (id, links, body) in [
    ("product/tea", "", "Assam"),
    ("product/ale", "", "Mild"),
    ("customer/cafe", "product/tea", "Corner Cafe"),
    ("customer/inn", "product/ale", "Old Inn"),
    ("customer/pub", "product/ale", "Red Lion"),
  ] {
    expect put(id, links, body) == "OK added"
  }
}
