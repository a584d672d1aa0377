// Takes the tags out of HTML. That's too rough to read an order by, but shows which case it's for.
import html

pub fn to_text(source: Str) -> Text {
  var text = ""
  for token in html.tokenizer(source) {
    match token {
      :start(tag) => text.add(separator(tag.name))
      :end(name) => text.add(separator(name))

      // Mail programs wrap their HTML at any space, which mustn't part a label from its value.
      :text(words) => text.add(words.replace("\r\n", "\n").replace(":\n", ": "))
      :comment(_) => {}
    }
  }

  text
}

table separator(tag: Str) -> Str {
  "br" or "hr" or "p" or "div" or "pre" or "blockquote" => "\n"
  "h1" or "h2" or "h3" or "h4" or "h5" or "h6" => "\n"
  "head" or "title" or "style" or "body"       => "\n"
  "table" or "tr" or "li"                      => "\n"
  "td" or "th"                                 => " "
  else                                         => ""
}
