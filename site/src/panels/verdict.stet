// The page's headline, which says how the count stands after its latest report.
import ../rules/night { Night, is_decided_at, the_marker_is_exact }
import ../rules/standing { Standing, is_beyond_reach, is_called_by_the_rule, is_known }
import ../words { many, name, when, why_unknown }

pub data Verdict { headline: Text, detail: Text }

pub fn verdict_on(night: Night) -> Verdict {
  spec count = night.ledger.count
  spec last = night.closing()

  // The headline calls the count if the rule does, and gives the time since when it always has.
  claim every who: Size {
    if is_beyond_reach(count, who, last.time) {
      any moment in night.moments {
        is_decided_at(count, who, moment.time)
          and result.headline
            == "{count.candidates[who]} passed beyond reach at {when(night, moment.time)}"
      }
    }
  }

  // A call says how many districts it covers.
  claim if any who: Size { is_beyond_reach(count, who, last.time) } {
    result.detail.ends_with(
      " This covers only the {many(count.districts.size, "district", "districts")} in the tables."
    )
  }

  // Otherwise it's one of these, and none of them is a call.
  claim if every who: Size { not is_beyond_reach(count, who, last.time) } {
    match last.lead {
      none => result.headline == "First place is tied"
      some(lead) if is_known(count, last.time) => result.headline
        == "{count.candidates[lead.leader]} leads by {lead.votes.with_commas()}, and can still be caught"
      some(lead) => result.headline
        == "{count.candidates[lead.leader]} leads by {lead.votes.with_commas()}, but it can't be called"
    }
  }

  now = night.closing()
  proof is_called_by_the_rule(now, night.ledger.count)
  outlook = outlook_at(night, now)
  lead = now.lead else return Verdict { headline: "First place is tied", detail: outlook }
  leader = name(night, lead.leader)
  if night.decided_at() is some(moment) {
    then = night.moments[moment]
    districts = many(night.count().districts.size, "district", "districts")
    proof the_marker_is_exact(night)
    return Verdict {
      headline: "{leader} passed beyond reach at {when(night, then.time)}",
      detail: "{why_decided(night, then)} This covers only the {districts} in the tables.",
    }
  }

  caveat = if now.outstanding is none {
    "but it can't be called"
  } else {
    "and can still be caught"
  }

  Verdict { headline: "{leader} leads by {lead.votes.with_commas()}, {caveat}", detail: outlook }
}

fn why_decided(night: Night, then: Standing) -> Text {
  (some(lead), some(outstanding)) = (then.lead, then.outstanding)
    else panic("a call has a lead, and a known number of outstanding ballots")
  "The lead was then {many(lead.votes, "vote", "votes")}, with {left(outstanding)}. "
    + "It has exceeded the outstanding ballots ever since, up to {when(night, night.closing().time)}."
}

fn outlook_at(night: Night, now: Standing) -> Text {
  time = when(night, now.time)
  if now.outstanding is some(ballots) { return "That's as of {time}, with {left(ballots)}." }

  var text = "As of {time}, nobody knows how many ballots are left."
  for clause in why_unknown(night.ledger.backlog, now.time) { text += " {clause}." }

  text
}

fn left(ballots: Int) -> Text {
  "{if ballots == 0 { "no ballots" } else { many(ballots, "ballot", "ballots") }} left to count"
}
