// The fill layers, which are level bands that together cover every height.
import ./profile { Height, max_height }
import ./refusal { Refusal }

pub const max_layers = 32

const name_characters = ascii_set_where(c => c is 'a'..='z' | 'A'..='Z' | '0'..='9' | '_' | '-')

pub type Name = Text where 1 <= it.size <= 32 and is_name(it)

// A name begins with a letter, so that a misplaced height can't pass for one.
fn is_name(word: Str) -> Bool {
  word.get(0) is some(first) and first.is_letter() and word.bytes.all(c => name_characters.has(c))
}

pub data Layer { name: Name, bottom: Height, top: Height } where bottom < top

// The lowest layer comes first.
pub type Layers { pub readonly all: List<Layer> }
  // Every height is in a layer, and no two layers overlap.
  claim @all.size >= 1 and @all[0].bottom == -max_height and @all[@all.size - 1].top == max_height
  claim every i in 1..@all.size { @all[i - 1].top == @all[i].bottom }

// There is one boundary between each name and the next.
pub fn Layers.new(names: [Name], boundaries: [Height]) -> Layers {
  claim if succeeds {
    result.all.size == names.size == boundaries.size + 1
      and (every i, name in names { result.all[i].name == name })
      and every i, boundary in boundaries { result.all[i].top == boundary }
  }

  if names.size != boundaries.size + 1 { fail Refusal.bad_arguments }
  if names.size > max_layers { fail Refusal.too_many_layers }
  if Set.of(names).size < names.size { fail Refusal.same_name }

  var all = List<Layer>(), bottom: Height = -max_height
  for i, name in names {
    top = boundaries.get(i) else max_height
    if top <= bottom { fail Refusal.layer_order }
    all.push(Layer { name, bottom, top })
    bottom = top
  }

  Layers { all }
}

pub fn Layers.names(self) -> List<Name> { @all.map(layer => layer.name) }

// Whether these are the layers' names, from the bottom up. Claims use this, and not `names`.
pub spec fn Layers.are_named(self, names: [Name]) -> Bool {
  names.size == @all.size and every i, layer in @all { names[i] == layer.name }
}
