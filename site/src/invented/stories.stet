// The invented counts. Every place, person and figure in them is made up.
import ../paste/source { Source }
import ./inventor { Outline, Slip, Ward, Wave, invent }

pub table Story | title: Str                   | teaser: Str {
  mayor         | "Mayor of Port Ellery"       | "The lead changes at three o'clock"
  bond          | "Saltmarsh ferry bond"       | "A call has to be withdrawn"
  council       | "Kestrel Falls council seat" | "One district's ballots are never known"
  treasurer     | "Larkfield treasurer"        | "Districts say what they have left"
}

pub fn Story.source(self) -> Source {
  invent(match self {
    :mayor => mayor()
    :bond => bond()
    :council => council()
    :treasurer => treasurer()
  })
}

fn mayor() -> Outline {
  Outline {
    title: Story.mayor.title,
    seed: 30,
    candidates: ["Okafor", "Lindqvist", "Mehta"],
    batch_size: 650,
    wards: [
      Ward { name: "Harbor", ballots: 11_200, lean: 0.02 },
      Ward { name: "Old Town", ballots: 9_400, lean: 0.09 },
      Ward { name: "University", ballots: 10_100, lean: 0.27 },
      Ward { name: "Millbrook", ballots: 12_800, lean: -0.06 },
      Ward { name: "Northgate", ballots: 13_500, lean: -0.15 },
      Ward { name: "Riverside", ballots: 8_700, lean: 0.06 },
      Ward { name: "Fairview", ballots: 10_600, lean: -0.13 },
    ],
    waves: [
      Wave { kind: "Early", share: 0.16, lean: 0.09, from: "20:05", to: "21:20" },
      Wave { kind: "Polling day", share: 0.48, lean: -0.095, from: "21:10", to: "01:20" },
      Wave { kind: "Mail", share: 0.33, lean: 0.16, from: "00:50", to: "05:40" },
      Wave { kind: "Provisional", share: 0.03, lean: 0.1, from: "05:20", to: "06:20" },
    ],
    slips: [
      Slip { ward: 3, wave: 1, fault: :doubled, mended: "23:40" },
      Slip { ward: 0, wave: 1, fault: :misfiled, mended: "00:35" },
      Slip { ward: 2, wave: 2, fault: :swapped, mended: "03:00" },
    ],
  }
}

fn bond() -> Outline {
  Outline {
    title: Story.bond.title,
    seed: 17,
    candidates: ["Yes", "No"],
    batch_size: 380,
    wards: [
      Ward { name: "Quayside", ballots: 7_300, lean: 0.2 },
      Ward { name: "Downs", ballots: 6_100, lean: -0.02 },
      Ward { name: "Lantern Hill", ballots: 5_200, lean: 0.08 },
      Ward { name: "Uplands", ballots: 7_900, lean: -0.1, forecast: :raised("02:45", 1_400) },
    ],
    waves: [
      Wave { kind: "Polling day", share: 0.7, lean: 0.13, from: "21:05", to: "01:15" },
      Wave { kind: "Mail", share: 0.3, lean: -0.14, from: "00:45", to: "04:45" },
    ],
    slips: [Slip { ward: 1, wave: 0, fault: :doubled, mended: "23:20" }],
  }
}

fn council() -> Outline {
  Outline {
    title: Story.council.title,
    seed: 1,
    candidates: ["Tanaka", "Brandt", "Osei", "Quill"],
    batch_size: 170,
    wards: [
      Ward { name: "Foundry", ballots: 2_900, lean: 0.14 },
      Ward { name: "Orchard", ballots: 2_400, lean: -0.12 },
      Ward { name: "Weir Street", ballots: 2_100, lean: 0.1, forecast: :unknown },
    ],
    waves: [
      Wave { kind: "Polling day", share: 0.6, lean: -0.08, from: "22:05", to: "00:50" },
      Wave { kind: "Mail", share: 0.4, lean: 0.2, from: "00:20", to: "03:30" },
    ],
    slips: [Slip { ward: 1, wave: 0, fault: :swapped, mended: "01:10" }],
  }
}

fn treasurer() -> Outline {
  Outline {
    title: Story.treasurer.title,
    seed: 4,
    candidates: ["Adeyemi", "Varga"],
    batch_size: 260,
    wards: [
      Ward { name: "Abbey", ballots: 4_200, lean: 0.14 },
      Ward { name: "Canal Row", ballots: 3_600, lean: 0.05 },
      Ward { name: "Heath", ballots: 1_500, lean: -0.06 },
      Ward { name: "Station", ballots: 4_800, lean: 0.1 },
    ],
    waves: [
      Wave { kind: "Polling day", share: 0.65, lean: 0.02, from: "21:05", to: "00:15" },
      Wave { kind: "Mail", share: 0.35, lean: 0.15, from: "23:45", to: "03:15" },
    ],
    slips: [Slip { ward: 1, wave: 0, fault: :swapped, mended: "00:20" }],
    roll_call: "02:30",
  }
}
