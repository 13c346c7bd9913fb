// Finds parts in the catalog by their names, numbers and systems. `Try.find` says which parts are
// found, and `Try.put_in_order` which of them come first.
import text_search
import ./parts { Part }

// What a hyphen is taken for. So "O-ring" is "o-ring", "oring", or "o" and "ring".
table Hyphen | read_as: Str {
  kept       | "-"
  dropped    | ""
  space      | " "
}

// The loose try is only made if the exact one finds nothing. It finds parts without regard to
// hyphens or plurals, and puts nothing between a name's words, so "20A" finds "20 A".
table Try | to_find: Hyphen | to_order: Hyphen | between_words: Str | allows_plurals: Bool {
  exact   | :kept           | :kept            | " "                | false
  loose   | :dropped        | :space           | ""                 | true
}

pub fn search(typed: Str) -> List<Part> {
  if words_of(typed, :kept).is_empty() { return Part.all }

  for attempt in Try.all {
    found = attempt.find(typed)
    if not found.is_empty() { return attempt.put_in_order(found, typed) }
  }

  []
}

// A part is found if each typed word is somewhere in one of its names.
fn Try.find(self, typed: Str) -> List<Part> {
  wanted = @read(typed, @to_find)
  if wanted.is_empty() { return [] }

  Part.all.filter(part => {
    names = names_of(part).map(name => words_of(name, @to_find).join(@between_words))
    wanted.all(forms => forms.any(form => names.any(name => name.contains(form))))
  })
}

// Parts that have more of the typed words as whole words come first, since the B of "rev B" is also
// in "board". Ties stay in the catalog's order.
fn Try.put_in_order(self, found: [Part], typed: Str) -> List<Part> {
  wanted = @read(typed, @to_order)
  found.sorted_by(part => -wanted.count(forms => forms.any(form => whole_words[part].has(form))))
}

// Each typed word, in all the forms that will do for it.
fn Try.read(self, typed: Str, hyphen: Hyphen) -> List<List<Text>> {
  words_of(typed, hyphen).map(word => if @allows_plurals { with_singulars(word) } else { [word] })
}

// A word, and what it could be the plural of.
fn with_singulars(word: Str) -> List<Text> {
  var forms: List<Text> = [word]
  if word.strip_suffix("s") is some(stem) and not stem.is_empty() { forms.push(stem) }
  if word.strip_suffix("ies") is some(stem) { forms.push("{stem}y") }
  forms
}

fn names_of(part: Part) -> List<Text> { [part.label, part.number, part.system.label] }

// "O-ring" is a whole word, and so is each side of its hyphen.
const whole_words = Map.of(Part.all, part => {
  names = names_of(part).join(" ")
  (part, words_of(names, :kept) + words_of(names, :space))
})

// This ignores case, accents and commas.
fn words_of(text: Str, hyphen: Hyphen) -> List<Text> {
  spaced = text_search.fold(text.replace("-", hyphen.read_as)).replace(",", " ")
  spaced.split(' ').list().filter(word => not word.is_empty()).map(word => Text(word))
}
