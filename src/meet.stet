// A meet, as the organizers' files describe it.
import ./entries { Athlete, read_entries }
import ./layouts { Layout, read_layouts }
import ./listings { EventRow, HeatRow, has_listings, read_listings, with_listings }
import ./sheets { Sheet }
import ./substitutes { Substitutes, read_substitutes }

pub data Meet { athletes: List<Athlete>, layouts: List<Layout>, substitutes: Substitutes }

pub data Sheets { entries: Sheet, heats: Sheet, events: Sheet, displays: Sheet, substitutes: Sheet }

pub fn Meet.read(files: Sheets) -> Meet {
  // Everyone who was entered is there, in just the heats and events that the files put them in.
  claim if succeeds {
    read_entries(files.entries) returns entered
      and read_listings<HeatRow>(files.heats, entered) returns heats
      and read_listings<EventRow>(files.events, entered) returns events
      and result.athletes.size == entered.size
      and every at, athlete in result.athletes {
        has_listings(athlete, entered.values()[at], heats, events)
      }
  }

  entered = read_entries(files.entries)
  Meet {
    athletes: with_listings(
      entered.values(),
      read_listings<HeatRow>(files.heats, entered),
      read_listings<EventRow>(files.events, entered),
    ),
    layouts: read_layouts(files.displays),
    substitutes: read_substitutes(files.substitutes),
  }
}
