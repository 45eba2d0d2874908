// When two names are the same name. This goes for batches, districts, types and headings.
import unicode

// Names that differ only in case or spacing are the same name.
pub fn key_of(name: Str) -> Text { unicode.name_key(unicode.words(name).join("")) }

// Names in the order that they first appear, each as it was first spelled.
pub type Names { pub readonly spellings: List<Text> = [], positions: Map<Text, Size> = Map() }
  claim every key, position in @positions {
    position < @spellings.size and key_of(@spellings[position]) == key
  }
  claim every position, name in @spellings { @positions.get(key_of(name)) == position }

pub fn Names.new() -> Names { Names {} }

pub fn Names.find(self, name: Str) -> Size? { @positions.get(key_of(name)) }

pub fn Names.find_or_add(edit self, name: Str) -> Size {
  claim result < @spellings.size and key_of(@spellings[result]) == key_of(name)
  claim (old @spellings).is_prefix_of(@spellings)
  claim if old @find(name) is some(position) { result == position }

  position = @positions.get_or_insert(key_of(name), @spellings.size)
  if position == @spellings.size { @spellings.push(name) }
  position
}
