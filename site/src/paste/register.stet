// The batches that have been read so far. Each district may number its own from 1, so a batch is
// known by its name and its district together.
import ../rules/count { Batch }
import ./names { key_of }
import ./readings { are_told_apart }

pub type Register {
  pub readonly batches: List<Batch> = [],
  // By a name's key and a district.
  positions: Map<(Text, Size), Size> = Map(),
  // The first batch that had each name's key.
  firsts: Map<Text, Size> = Map(),
}
  claim are_told_apart(@batches)
  claim every i, batch in @batches {
    @positions.get((key_of(batch.name), batch.district)) == i and @firsts.has(key_of(batch.name))
  }
  claim every key, i in @positions {
    i < @batches.size and key == (key_of(@batches[i].name), @batches[i].district)
  }
  claim every key, i in @firsts { i < @batches.size and key == key_of(@batches[i].name) }

pub fn Register.new() -> Register { Register {} }

// Gives the new batch's position, or none if its district already has one of that name.
pub fn Register.add(edit self, name: Str, district: Size) -> Size? {
  // A name is refused only for a namesake in its own district.
  claim if result is none {
    any batch in old @batches {
      batch.district == district and if key_of(batch.name) returns key { key == key_of(name) }
    }
  }

  claim @keeps(old self)
  claim if result is some(i) {
    i == old @batches.size
      and @batches.size == i + 1
      and @batches[i].name == name
      and @batches[i].district == district
  }

  (key, position) = (key_of(name), @batches.size)
  if @positions.has((key, district)) { return none }
  @positions[(key, district)] = position
  first = @firsts.get_or_insert(key, position)
  is_shared = first != position
  if is_shared { @batches[first].is_shared = true }
  @batches.push(Batch { name, district, is_shared })
  position
}

pub fn Register.has_shared_name(self) -> Bool { @firsts.size < @batches.size }

pub fn Register.first_named(self, name: Str) -> Size? { @firsts.get(key_of(name)) }

pub fn Register.find(self, name: Str, district: Size) -> Size? {
  @positions.get((key_of(name), district))
}

// A later batch can make an earlier one's name shared, but changes nothing else about it.
pub spec fn Register.keeps(self, before: Register) -> Bool {
  before.batches.size <= @batches.size and every i, batch in before.batches {
    @batches[i].name == batch.name and @batches[i].district == batch.district
  }
}
