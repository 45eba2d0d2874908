// Who led along an axis, and whether they could be caught. This is in whole seconds or ballots, so
// that it can be proved before it's scaled to the screen.
import ../rules/count { Time }
import ../rules/night { Night, moment_at_is_true }
import ../rules/standing { Reach, Standing, is_fair_reach, reach_follows_the_rule }
import ./track { Axis }

// A stretch with the same leader, who may not be one of the pair that's plotted. It includes `from`
// but not `to`, and the last one has no end.
pub data Spell { leader: Size?, reach: Reach, from: Int, to: Int? = none }

pub fn spells_of(night: Night, axis: Axis) -> List<Spell> {
  claim every spell in result { is_fair_spell(spell, night, axis) }
  claim are_end_to_end(result)
  claim result.size >= 1 and result[0].from <= axis.place_of(night.moments[0])

  var spells = List<Spell>()
  for i, moment in night.moments {
    invariant are_end_to_end(spells)
    invariant i == 0 or spells.size >= 1 and spells[0].from <= axis.place_of(night.moments[0])
    invariant every spell in spells { follows(spell, night.moments[..i], axis) }

    spells = overwritten(spells, Spell {
      leader: moment.lead?.leader,
      reach: moment.reach(),
      from: axis.place_of(moment),
    })
  }

  prove every moment in night.moments {
    is_fair_reach(moment.lead?.leader, moment.reach(), night.ledger.count, moment.time)
  } by {
    reach_follows_the_rule(moment, night.ledger.count)
  }

  spells
}

// The next spell replaces everything from its own start on. So the lane goes back when the ballots
// counted do, and the later state is the one that shows.
fn overwritten(take spells: List<Spell>, next: Spell) -> List<Spell> {
  proved require are_end_to_end(spells) and next.to is none
  claim are_end_to_end(result) and result.size >= 1
  claim if spells.size >= 1 { result[0].from <= spells[0].from }
  claim result[0].from <= next.from
  claim every spell in result {
    every place: Int {
      if covers(spell, place) {
        if place >= next.from {
          spell.leader == next.leader and spell.reach == next.reach
        } else {
          any was in spells {
            covers(was, place) and spell.leader == was.leader and spell.reach == was.reach
          }
        }
      }
    }
  }

  var kept = spells
  kept.truncate(kept.partition_point(spell => spell.from < next.from))
  if edit kept.last() is some(last) {
    is_same = last.leader == next.leader and last.reach == next.reach
    last.to = if is_same { none } else { some(next.from) }
    if is_same { return kept }
  }

  kept.push(next)
  kept
}

// At each of its places, a spell says what was true at the latest moment that's at or before it.
pub spec fn is_fair_spell(spell: Spell, night: Night, axis: Axis) -> Bool {
  every place: Int {
    if covers(spell, place) {
      shown_at(night.moments, axis, place) is some(moment)
        and spell.leader == moment.lead?.leader
        and is_fair_reach(spell.leader, spell.reach, night.ledger.count, moment.time)
    }
  }
}

spec fn follows(spell: Spell, moments: [Standing], axis: Axis) -> Bool {
  every place: Int {
    if covers(spell, place) {
      shown_at(moments, axis, place) is some(moment)
        and spell.leader == moment.lead?.leader
        and spell.reach == moment.reach()
    }
  }
}

spec fn shown_at(moments: [Standing], axis: Axis, place: Int) -> Standing? {
  match axis {
    :clock => moments.last_where(moment => moment.time <= place)
    :ballots => moments.last_where(moment => moment.counted <= place)
  }
}

spec fn covers(spell: Spell, place: Int) -> Bool {
  spell.from <= place and if spell.to is some(to) { place < to }
}

// There's no gap or overlap, and the last one has no end.
spec fn are_end_to_end(spells: [Spell]) -> Bool {
  (every i in 1..spells.size {
    spells[i - 1].from < spells[i].from and spells[i - 1].to == spells[i].from
  }) and (spells.is_empty() or spells[spells.size - 1].to is none)
}

// The harm is a second at which the lane says "beyond reach" and the count doesn't.
pub proof fn is_fair_at_every_second(spell: Spell, night: Night, time: Time) {
  require is_fair_spell(spell, night, :clock), covers(spell, time)
  claim is_fair_reach(spell.leader, spell.reach, night.ledger.count, time)

  at = night.moment_at(time)
  moment = night.moments[at]
  moment_at_is_true(night, time)
  reach_follows_the_rule(moment, night.ledger.count)
}
