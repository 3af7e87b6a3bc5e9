import ../rules/fixtures { gif_url, heading, paragraph, photo }
import ../rules/sample

fn page_of(blocks: List<Block>) -> Text { to_page(Story { blocks }, Map()) }

test "the title is the first heading that has any words, or else Story" {
  page = page_of([paragraph(1, 1), heading(2, " "), heading(3, "One\n two"), heading(4, "Three")])
  expect page.contains("<title>One two</title>") and page.contains(">One\n two</h1>")
  expect page.contains(">Three</h2>")
  expect page_of([paragraph(1, 1)]).contains("<title>Story</title>")
  expect page_of([]).contains("<title>Story</title>")
}

test "no text or name adds a tag or an attribute" (words: Text) {
  page_with = [words + `'"></title></script><b>`, ""].map(
    text => to_page(
      Story { blocks: [heading(1, "A{text}"), photo(2, "red", name: text)] },
      Map.of(["red"], key => (key, Text(gif_url))),
    )
  )

  for mark in ["<", ">"] { expect page_with[0].count(mark) == page_with[1].count(mark) }

  // The script's data comes after the story, and may hold quotes.
  quotes = page_with.map(page => page.cut_text("</main>").0.count("'"))
  expect quotes[0] == quotes[1]
}

test "each block whose photo is missing, or is no picture, is named" {
  blocks: List<Block> = [
    photo(1, "gone", name: "Harbor"),
    photo(2, "red", name: "Red"),
    photo(3, "far"),
  ]
  photos =
    Map.of([("red", gif_url), ("far", "https://example.com/a.png")], it => (Text(it.0), Text(it.1)))
  expect to_page(Story { blocks }, photos) fails MissingPhotos { blocks: ["Harbor", "Picture"] }
}

test "no two drawings share an id" {
  ids = to_page(sample.lighthouse(), Map())
    .split_text(` id="`)
    .list()[1..]
    .map(rest => Text(rest.cut('"').0))
  expect ids.size >= 7 and Set.of(ids).size == ids.size
}
