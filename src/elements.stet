// Reads as much of XML as GPX files use: elements, attributes, text, comments and CDATA.
import html
import scan { Scanner }

const name_ends = ascii_set(" \t\r\n<>/=")
const spaces = ascii_set(" \t\r\n")

// `text` is what's directly inside the element, and `offset` is where its start tag begins.
pub data Element { name: Str, attributes: List<(Str, Str)>, offset: Size, text: Text = "" }

pub fn Element.attribute(self, name: Str) -> Str? {
  (try @attributes.first_where(((key, _)) => key == name)).1
}

// Calls `visit` as each element ends, so children come before their parent. Its second argument is
// the parent's name, which is empty for the root. Names are given without the namespace prefix that
// the root has, if any.
pub fn each<E>(source: Str, visit: fn(Element, Str) fails E) {
  var scanner = scan.new(source), open = List<Element>()
  var prefix: Str = ""
  loop {
    text = scanner.eat_until('<')
    if edit open.last() is some(element) { element.text.add(html.unescape(text)) }
    if scanner.is_at_end() { break }

    if scanner.eat("<!--") {
      _ = read_through(edit scanner, "-->")
    } else if scanner.eat("<![CDATA[") {
      raw = read_through(edit scanner, "]]>")
      if edit open.last() is some(element) { element.text.add(raw) }
    } else if scanner.eat("<?") or scanner.eat("<!") {
      _ = read_through(edit scanner, ">")
    } else if scanner.eat("</") {
      name = read_through(edit scanner, ">").trim()
      element = open.pop() else fail scanner.error("</{name}> closes nothing")
      if name.trim_prefix(prefix) != element.name {
        fail scanner.error("expected </{element.name}>")
      }

      visit(element, open.last()?.name else "")
    } else {
      var element = read_start_tag(edit scanner)
      if open.is_empty() and element.name.find(':') is some(colon) {
        prefix = element.name[..=colon]
      }

      element.name = element.name.trim_prefix(prefix)
      is_empty = scanner.eat("/")
      scanner.expect_token(">")
      if is_empty { visit(element, open.last()?.name else "") } else { open.push(element) }
    }
  }

  if not open.is_empty() { fail scanner.error("the file is cut short") }
}

// Consumes everything up to and including `end`, and returns what came before it.
fn read_through(edit scanner: Scanner, end: Str) -> Str {
  text = scanner.eat_until_text(end)
  if not scanner.eat(end) { fail scanner.error("the file is cut short") }
  text
}

// Stops before the tag's closing > or />.
fn read_start_tag(edit scanner: Scanner) -> Element {
  offset = scanner.offset()
  scanner.expect_token("<")
  name = scanner.eat_until_one_of(name_ends)
  var attributes = List<(Str, Str)>()
  loop {
    scanner.skip_while(spaces)
    if scanner.is_at_end() { fail scanner.error("the file is cut short") }
    key = scanner.eat_until_one_of(name_ends)
    if key.is_empty() { return Element { name, attributes, offset } }

    scanner.expect_token("=")
    quote = if scanner.eat_token("'") {
      "'"
    } else {
      scanner.expect_token("\"")
      "\""
    }

    attributes.push((key, read_through(edit scanner, quote)))
  }
}
