const page_styles: Str = embed "app.css"

test "the page's styles change at the same widths as its code" {
  for query in [phone, panel_below_tree] { expect page_styles.contains("@media {query} ") }
}
