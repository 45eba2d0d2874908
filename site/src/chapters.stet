// Each turning point, with the stretch of the night that explains it.
import ./rules/count { Count, Pair, Time }
import ./rules/night { Event, Night, Turn }
import ./rules/standing { is_beyond_reach }

// `rivals` are the two candidates whom the turn was between.
pub data Chapter { event: Event, from: Time, to: Time, rivals: Pair }

pub fn chapters_of(night: Night) -> List<Chapter> {
  spec turns = night.turns()
  claim result.size == turns.size
  claim every i, chapter in result { tells_of(chapter, turns[i], night) }

  // A button about a call has its cursors on either side of that call.
  claim every chapter in result { is_fair_call(chapter, night.ledger.count) }

  var chapters = List<Chapter>(), led_since = 0
  for turn in night.turns() {
    match turn.event {
      :takes_lead(leader) => {
        chapters.push(comeback(night, turn, leader, led_since))
        led_since = turn.moment
      }
      :out_of_reach(leader) | :call_withdrawn(leader) =>
        chapters.push(last_step(night, turn, leader))
    }
  }

  chapters
}

// A change of lead is told from where the new leader was furthest behind the old one.
fn comeback(night: Night, turn: Turn, leader: Size, led_since: Size) -> Chapter {
  claim tells_of(result, turn, night)

  spell = night.moments[led_since..turn.moment]
  former = spell.filter_map(moment => moment.lead).last() else panic("someone led before")
  rivals = Pair { upper: leader, lower: former.leader }
  worst = spell.reversed().min_by(moment => moment.margin(rivals)) else panic("a spell has moments")
  Chapter { event: turn.event, from: worst.time, to: night.moments[turn.moment].time, rivals }
}

// A call is made or withdrawn by a single moment's news.
fn last_step(night: Night, turn: Turn, leader: Size) -> Chapter {
  claim tells_of(result, turn, night) and result.from == night.moments[turn.moment - 1].time

  now = night.moments[turn.moment]
  others = List.filled_by(now.votes.size, i => i).filter(i => i != leader)
  rival = others.min_by(i => -now.votes[i]) else panic("a count has two candidates")
  rivals = Pair { upper: leader, lower: rival }
  Chapter { event: turn.event, from: night.moments[turn.moment - 1].time, to: now.time, rivals }
}

spec fn tells_of(chapter: Chapter, turn: Turn, night: Night) -> Bool {
  chapter.event == turn.event
    and turn.moment < night.moments.size
    and chapter.from < chapter.to
    and chapter.to == night.moments[turn.moment].time
}

spec fn is_fair_call(chapter: Chapter, count: Count) -> Bool {
  match chapter.event {
    :out_of_reach(who) =>
      not is_beyond_reach(count, who, chapter.from) and is_beyond_reach(count, who, chapter.to)
    :call_withdrawn(who) =>
      is_beyond_reach(count, who, chapter.from) and not is_beyond_reach(count, who, chapter.to)
    :takes_lead(_) => true
  }
}
