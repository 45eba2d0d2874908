// Writes a plausible count from the outline of a story. It writes the same text that an official
// would paste, so an invented count goes through the same reader, and can be edited like any other.
import random
import ../clock
import ../paste/source { Source }
import ../rules/count { Time }

// A lean is how far the first candidate is ahead of the second, as a share of their votes.
pub data Ward { name: Text, ballots: Int, lean: F64, forecast: Forecast = :exact }
pub type Forecast = exact | unknown | raised(at: Text, by: Int)

// One kind of ballot, and the hours in which it's counted.
pub data Wave { kind: Text, share: F64, lean: F64, from: Text, to: Text }

// A mistake in a ward's first batch of a wave, and when it's put right, which has to be
// after the outline's seed has that batch reported.
pub data Slip { ward: Size, wave: Size, fault: Fault, mended: Text }

pub table Fault | note: Str {
  swapped       | "Two candidates' columns were swapped"
  doubled       | "The trays were scanned twice"
  misfiled      | "Filed under the wrong district"
}

pub data Outline {
  title: Text,
  seed: Int,
  candidates: List<Text>,
  batch_size: Int,
  wards: List<Ward>,
  waves: List<Wave>,
  slips: List<Slip>,
  // If there's a roll call, each ward's estimate is just its round number of ballots, and at this
  // time it says what it has left of each kind.
  roll_call: Text? = none,
}

// The figures are each candidate's votes, and then the blank ballots.
data Batch { time: Time, name: Text = "", ward: Size, wave: Size, figures: List<Int> }

pub fn invent(outline: Outline) -> Source {
  true_batches = draw_batches(outline)
  var first_reports = copy true_batches
  header = "Time, Batch, District, Type, {outline.candidates.join(", ")}, Blank"
  var corrections = "{header}, Note\n"
  for slip in outline.slips {
    i = true_batches.find_where(batch => batch.ward == slip.ward and batch.wave == slip.wave)
      else panic("each ward has a batch in each wave")
    first_reports[i].spoil(slip.fault, outline)
    mended = Batch { ..copy true_batches[i], time: time_of(slip.mended) }
    corrections += "{row_for(mended, outline)}, {slip.fault.note}\n"
  }

  Source {
    title: outline.title,
    batches: "{header}\n{first_reports.map(batch => row_for(batch, outline)).join("\n")}\n",
    corrections,
    expected: match outline.roll_call {
      some(at) => write_ballots_left(outline, true_batches, time_of(at))
      none => write_estimates(outline, true_batches)
    },
  }.with_rest_as_candidates()
}

fn draw_batches(outline: Outline) -> List<Batch> {
  var rng = random.new(outline.seed), batches = List<Batch>()
  for w, ward in outline.wards {
    for k, wave in outline.waves {
      ballots = F64(ward.ballots) * wave.share
      pieces = max(whole(ballots / F64(outline.batch_size)), 1)
      for _ in 0..pieces {
        minutes = rng.below((time_of(wave.to) - time_of(wave.from)) / clock.minute)
        size = whole(ballots / F64(pieces) * (0.7 + 0.6 * rng.float()))
        lean = ward.lean + wave.lean + 0.05 * rng.normal()
        figures = share_out(size, lean, outline.candidates.size, edit rng)
        batches.push(Batch {
          time: time_of(wave.from) + minutes * clock.minute,
          ward: w,
          wave: k,
          figures,
        })
      }
    }
  }

  batches.sort_by(batch => batch.time)
  var numbers = List.filled(outline.wards.size, 0)
  for edit batch in batches {
    numbers[batch.ward] += 1
    prefix = outline.wards[batch.ward].name.first_bytes(3).upper_ascii()
    batch.name = "{prefix}-{numbers[batch.ward].zero_pad(2)}"
  }

  batches
}

fn share_out(ballots: Int, lean: F64, candidates: Size, edit rng: random.Rng) -> List<Int> {
  blank = whole(F64(ballots) * 0.015 * rng.float())
  minor = List.filled_by(candidates - 2, _ => whole(F64(ballots) * (0.05 + 0.06 * rng.float())))
  contested = ballots - blank - minor.sum()
  first = whole(F64(contested) * (1.0 + lean.clamp(-1.0, 1.0)) / 2.0)
  [first, contested - first] + minor + [blank]
}

fn Batch.spoil(edit self, fault: Fault, outline: Outline) {
  match fault {
    :swapped => @figures.swap(0, 1)
    :doubled => for edit figure in @figures { figure *= 2 }
    :misfiled => @ward = (@ward + 1) % outline.wards.size
  }
}

fn row_for(batch: Batch, outline: Outline) -> Text {
  place = "{outline.wards[batch.ward].name}, {outline.waves[batch.wave].kind}"
  figures = batch.figures.map(figure => "{figure}").join(", ")
  "{clock.time_of_day(batch.time)}, {batch.name}, {place}, {figures}"
}

fn write_estimates(outline: Outline, batches: [Batch]) -> Text {
  var text = "District, Expected, Time\n"
  for w, ward in outline.wards {
    total = batches.filter(batch => batch.ward == w).sum(batch => batch.figures.sum())
    text += match ward.forecast {
      :exact => "{ward.name}, {total}\n"
      :unknown => "{ward.name}, unknown\n"
      :raised(at, by) => "{ward.name}, {total - by}\n{ward.name}, {total}, {at}\n"
    }
  }

  text
}

fn write_ballots_left(outline: Outline, batches: [Batch], roll_call: Time) -> Text {
  var text = "District, Type, Expected, Left, Time\n"
  for w, ward in outline.wards {
    text += "{ward.name}, , {ward.ballots}\n"
    later = batches.filter(batch => batch.ward == w and batch.time > roll_call)
    for k, wave in outline.waves {
      ballots = later.filter(batch => batch.wave == k).sum(batch => batch.figures.sum())
      left = if ballots == 0 { "finished" } else { "{ballots}" }
      text += "{ward.name}, {wave.kind}, , {left}, {clock.time_of_day(roll_call)}\n"
    }

    if later.last() is some(last) {
      text += "{ward.name}, , , finished, {clock.time_of_day(last.time)}\n"
    }
  }

  text
}

fn time_of(text: Str) -> Time {
  clock.read_stamp(text)?.time else panic("an outline's time is wrong")
}

fn whole(number: F64) -> Int { number.round().to_int_clamped(0, 1_000_000) }
