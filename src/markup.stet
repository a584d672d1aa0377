// Takes the tags out of HTML. That's too rough to read an order by, but shows which case it's for.
import html

pub fn to_text(source: Str) -> Text {
  var lines = List<Text>(), block = "", is_preformatted = false
  for token in html.tokenizer(source) {
    (name, is_start) = match token {
      :start(tag) => (tag.name[..], true)
      :end(name) => (name[..], false)
      :text(words) => {
        block.add(words)
        continue
      }
      :comment(_) => continue
    }

    block.add(separator(name))
    if separator(name) == "\n" { lines.push(unwrap(replace(edit block, ""), is_preformatted)) }
    if name == "pre" { is_preformatted = is_start }
  }

  lines.push(unwrap(block, is_preformatted))
  lines.join("\n")
}

// Mail programs wrap their HTML at any space. But several labeled lines with no tags between them
// are plain text that was pasted in, and mean what they did there.
fn unwrap(block: Str, is_preformatted: Bool) -> Text {
  lines = block.lines()
  if is_preformatted or lines.count(line => line.has(':')) > 1 { block } else { lines.join(" ") }
}

table separator(tag: Str) -> Str {
  "br" or "hr" or "p" or "div" or "pre" or "blockquote" => "\n"
  "h1" or "h2" or "h3" or "h4" or "h5" or "h6" => "\n"
  "head" or "title" or "style" or "body"       => "\n"
  "table" or "tr" or "li"                      => "\n"
  "td" or "th"                                 => " "
  else                                         => ""
}
