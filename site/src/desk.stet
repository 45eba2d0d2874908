// Which count is open: one of the invented ones, or the person's own, which the browser keeps.
import storage
import ./chapters { Chapter, chapters_of }
import ./invented/stories { Story }
import ./paste/reader { read_count }
import ./paste/source { Source }
import ./rules/count { Count }
import ./rules/night { Night }

live saved = storage.slot("count", Source {})

// This is none when the person's own count is open, or would be if they had one.
var chosen: Story? = none

pub live own: Source = @saved.value
live own_count = count_in(@own)
pub live has_own = @own_count is not none
pub live is_own_flawed = not @has_own and @own != (Source {})
pub live has_failed_to_save = @saved.has_failed

pub live story: Story? = if @chosen is none and not @has_own { :mayor } else { @chosen }
pub live source: Source = if @story is some(story) { story.source() } else { @own }
pub live night: Night = Night(count_in(@source) else panic("only a sound count is opened"))
pub live chapters: List<Chapter> = chapters_of(@night)
pub live title: Text = if @source.title.is_blank() { "Untitled count" } else { @source.title }

// This is what officials are asked about, so it's what a count opens on.
pub live last_change_of_lead: Chapter? = @chapters.last_where(it => it.event is :takes_lead(_))

pub fn open(story: Story?) { @chosen = story }

pub fn save(source: Source) {
  @saved.set(source)
  @chosen = none
}

fn count_in(source: Source) -> Count? {
  if read_count(source) is :sound(count) { count } else { none }
}
