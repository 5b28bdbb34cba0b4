// An invented panel, so that a first visit has something to explore.
import ./ballot { Ballot, Mark, Tier }
import ./money { Amount }
import ./panel { Name, Panel, Proposal }

pub const sample_id = "sample"

const judges: List<Name> = ["Amara", "Bruno", "Chen", "Dalia", "Emeka", "Freya", "Gita"]

// Each row has a title, an applicant, an amount and a mark from each judge. Tier 1 is the
// strongest, and a dash is a skip.
const rows: List<(Name, Text, Amount, Text)> = [
  ("Harbor Webcam", "Sailing Club", 1800, "45453-3"),
  ("After-School Kitchen", "Mill Lane School", 9500, "1212111"),
  ("Night Market Pilot", "Traders' Guild", 6000, "324252-"),
  ("Library of Things", "Friends of the Library", 7500, "1111111"),
  ("Chess Tables", "Park Regulars", 1400, "4444324"),
  ("Town Mascot", "Visitor Center", 2200, "555455-"),
  ("Poetry on Buses", "Writers' Circle", 900, "3435535"),
  ("Seed Exchange", "Allotment Society", 650, "3233332"),
  ("Welcome Arch", "High Street Forum", 15000, "5555335"),
  ("Winter Warm Rooms", "St. Anne's Hall", 8000, "1112212"),
  ("Underpass Mural", "Youth Arts", 4200, "2354435"),
  ("Heritage Plaques", "History Society", 3100, "4454443"),
  ("Rooftop Beehives", "Beekeepers", 2600, "3244324"),
  ("Outdoor Cinema", "Film Club", 5400, "3343343"),
  ("Repair Café", "The Fixers", 3000, "32--132"),
  ("Pop-Up Planetarium", "Stargazers", 7000, "3334553"),
  ("Oral History Booth", "Town Museum", 2400, "3353324"),
  ("Rain Gardens", "River Trust", 6800, "333-332"),
  ("Bike Bus to School", "Parents' Council", 1500, "3212323"),
  ("Drone Light Show", "Festival Committee", 24000, "5555351"),
  ("Community Radio", "Harbor FM", 8500, "3424143"),
  ("Pocket Orchard", "Tree Wardens", 3600, "2334344"),
  ("Dog Park Fountain", "Morning Walkers", 2900, "3343534"),
  ("Sign Language Club", "Deaf Association", 1200, "23-34-4"),
  ("Free Swim Lessons", "Lido Trust", 6400, "1322212"),
  ("Step-Free Shopfronts", "Access Group", 12000, "3124221"),
  ("Phone Help Desk", "Seniors' Network", 2000, "3233223"),
  ("Skate Bowl", "Youth Council", 18000, "4412113"),
  ("Street Defibrillators", "First Responders", 5600, "222-112"),
  ("Community Fridge", "Food Share", 4000, "1111211"),
]

pub fn sample_panel() -> Panel {
  var panel = Panel(sample_id), ballots = List.filled(judges.size, Ballot {})
  panel.set_title("Harborside Community Fund")
  panel.set_awards(8)
  for (title, detail, amount, marks) in rows {
    id = panel.add_proposal(Proposal { title, detail, amount }) else panic("the titles differ")
    for judge, mark in marks.bytes { ballots[judge].place(id, read_mark(mark)) }
  }

  for at, name in judges {
    judge = panel.add_judge(name) else panic("the names differ")
    panel.replace_ballot(judge, ballots[at])
  }

  panel.begin_discussion()
  panel
}

// A browser may still have the sample from before it had amounts.
pub fn is_untouched_sample(panel: Panel) -> Bool {
  var earlier = sample_panel()
  earlier.reopen_ballots()
  earlier.set_amounts(earlier.proposals.keys(), none)
  earlier.begin_discussion()
  panel == sample_panel() or panel == earlier
}

fn read_mark(symbol: u8) -> Mark {
  tier = symbol.to_digit(10) else return :skipped
  :ranked(Tier.all[tier - 1])
}
