// An invented panel, so that a first visit has something to explore.
import ./ballot { Ballot, Mark, Tier }
import ./panel { Name, Panel, Proposal }

pub const sample_id = "sample"

const judges: List<Name> = ["Amara", "Bruno", "Chen", "Dalia", "Emeka", "Freya", "Gita"]

// Each row has a title, an applicant and a mark from each judge. Tier 1 is the strongest, and a
// dash is a skip.
const rows: List<(Name, Text, Text)> = [
  ("Harbor Webcam", "Sailing Club", "45453-3"),
  ("After-School Kitchen", "Mill Lane School", "1212111"),
  ("Night Market Pilot", "Traders' Guild", "324252-"),
  ("Library of Things", "Friends of the Library", "1111111"),
  ("Chess Tables", "Park Regulars", "4444324"),
  ("Town Mascot", "Visitor Center", "555455-"),
  ("Poetry on Buses", "Writers' Circle", "3435535"),
  ("Seed Exchange", "Allotment Society", "3233332"),
  ("Welcome Arch", "High Street Forum", "5555335"),
  ("Winter Warm Rooms", "St. Anne's Hall", "1112212"),
  ("Underpass Mural", "Youth Arts", "2354435"),
  ("Heritage Plaques", "History Society", "4454443"),
  ("Rooftop Beehives", "Beekeepers", "3244324"),
  ("Outdoor Cinema", "Film Club", "3343343"),
  ("Repair Café", "The Fixers", "32--132"),
  ("Pop-Up Planetarium", "Stargazers", "3334553"),
  ("Oral History Booth", "Town Museum", "3353324"),
  ("Rain Gardens", "River Trust", "333-332"),
  ("Bike Bus to School", "Parents' Council", "3212323"),
  ("Drone Light Show", "Festival Committee", "5555351"),
  ("Community Radio", "Harbor FM", "3424143"),
  ("Pocket Orchard", "Tree Wardens", "2334344"),
  ("Dog Park Fountain", "Morning Walkers", "3343534"),
  ("Sign Language Club", "Deaf Association", "23-34-4"),
  ("Free Swim Lessons", "Lido Trust", "1322212"),
  ("Step-Free Shopfronts", "Access Group", "3124221"),
  ("Phone Help Desk", "Seniors' Network", "3233223"),
  ("Skate Bowl", "Youth Council", "4412113"),
  ("Street Defibrillators", "First Responders", "222-112"),
  ("Community Fridge", "Food Share", "1111211"),
]

pub fn sample_panel() -> Panel {
  var panel = Panel(sample_id), ballots = List.filled(judges.size, Ballot {})
  panel.set_title("Harborside Community Fund")
  panel.set_awards(8)
  for (title, detail, marks) in rows {
    id = panel.add_proposal(Proposal { title, detail }) else panic("the titles differ")
    for judge, mark in marks.bytes { ballots[judge].place(id, read_mark(mark)) }
  }

  for at, name in judges {
    judge = panel.add_judge(name) else panic("the names differ")
    panel.hand_in(judge, ballots[at])
  }

  panel.begin_discussion()
  panel
}

fn read_mark(symbol: u8) -> Mark {
  tier = symbol.to_digit(10) else return :skipped
  :ranked(Tier.all[tier - 1])
}
