// Matches the names of villages, officers and cooperatives as a person would read them.
import unicode
import ./district { District }

// Names that read the same have the same key, whatever their case, spacing and invisible
// characters.
pub fn name_key(name: Str) -> Text {
  visible = unicode.split_where(name, unicode.is_default_ignorable).join("")
  unicode.name_key(unicode.words(visible).join(" "))
}

pub fn looks_blank(cell: Str) -> Bool { name_key(cell).is_empty() }

// Numbers names from 0, in the order that they're added, whatever their case.
pub type Names { numbers: Map<Text, Size> = Map(), pub readonly spellings: List<Text> = [] }

pub fn Names.new() -> Names { Names {} }

pub fn Names.of(spellings: [Text]) -> Names {
  var names = Names {}
  for name in spellings { _ = names.find_or_add(name) }
  names
}

pub spec fn Names.knows(self, name: Str) -> Bool { @numbers.has(name_key(name)) }

pub fn Names.find(self, name: Str) -> Size? { @numbers.get(name_key(name)) }

pub fn Names.find_or_add(edit self, name: Str) -> Size {
  if @find(name) is some(known) { return known }
  number = @spellings.size
  @numbers[name_key(name)] = number
  @spellings.push(name)
  number
}

pub fn village_names_of(district: District) -> Names {
  Names.of(district.villages.map(village => village.name))
}
