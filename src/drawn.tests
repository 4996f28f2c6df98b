// Reads a card back, for tests.
import ./elements

// An element of a card, as a viewer reads it.
pub data Drawn { attributes: Map<Text, Text>, text: Text }

pub fn Drawn.number(self, name: Str) -> F64 {
  @attributes.get(name)?.to_float() else panic("{name} is a number")
}

// Finds elements by their name or their class.
pub fn find(svg: Str, wanted: Str) -> List<Drawn> {
  var found = List<Drawn>()
  elements.each(svg, (element, _) => {
    if element.name == wanted or element.attribute("class") == wanted {
      var attributes = Map<Text, Text>()
      for (key, value) in element.attributes { attributes[key] = value }
      found.push(Drawn { attributes, text: element.text })
    }
  })

  found
}

pub fn ridge_points(svg: Str) -> List<(F64, F64)> {
  (find(svg, "ridge")[0].attributes.get("points") else "").split(' ').map(pair => {
    [some(x), some(y)] = pair.split(',').map(number => number.to_float()) else panic("a pair")
    (x, y)
  })
}
