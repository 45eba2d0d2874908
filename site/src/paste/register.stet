// The batches that have been read so far. Each district may number its own from 1, so a batch is
// known by its name and its district together.
import ../rules/count { Batch }
import ./sheet { key_of }

pub type Register {
  pub readonly batches: List<Batch> = [],
  // By a name's key and a district.
  positions: Map<(Text, Size), Size> = Map(),
  // The first batch that had each name's key.
  firsts: Map<Text, Size> = Map(),
}

pub fn Register.new() -> Register { Register {} }

// Gives the new batch's position, or none if its district already has one of that name.
pub fn Register.add(edit self, name: Str, district: Size) -> Size? {
  (key, position) = (key_of(name), @batches.size)
  if @positions.has((key, district)) { return none }
  @positions[(key, district)] = position
  first = @firsts.get_or_insert(key, position)
  is_shared = first != position
  if is_shared { @batches[first].is_shared = true }
  @batches.push(Batch { name, district, is_shared })
  position
}

pub fn Register.first_named(self, name: Str) -> Size? { @firsts.get(key_of(name)) }

pub fn Register.find(self, name: Str, district: Size) -> Size? {
  @positions.get((key_of(name), district))
}
