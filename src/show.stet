// A show, as the director wrote it.
import ./band { Band }
import ./field { Hashes, end_line }
import ./formation { Formation }

// A number of beats, of beats a minute or of people in a section.
pub type Count = Int where 1 <= it <= 65_535

// A distance on the field, in hundredths of a step.
pub type Clearance = Int where 1 <= it <= 2 * end_line

// A stride, as the number of them in five yards. It's in tenths, so 8 to 5 is 80.
pub type ToFive = Int where 1 <= it <= 65_535

// How close two people may come, and the longest stride that anyone should take.
pub data Limits {
  clearance: Clearance = 100,
  stride: ToFive = 50,
  section_strides: Map<Size, ToFive> = Map(),  // For the sections that have a limit of their own.
}

pub fn Limits.stride_for(self, section: Size) -> ToFive {
  @section_strides.get(section) else @stride
}

// The limits as they fall on the people in a band. There's a stride for each marcher.
pub data MarcherLimits { clearance: Clearance, strides: List<ToFive> }

pub fn Limits.for_marchers(self, band: Band) -> MarcherLimits {
  claim result.clearance == @clearance and result.strides.size == band.marchers.size

  // A section's own limit holds whether it's longer or shorter than the band's.
  claim every i, marcher in band.marchers {
    if @section_strides.has(marcher.section) {
      @section_strides.get(marcher.section) == result.strides[i]
    } else {
      result.strides[i] == @stride
    }
  }

  MarcherLimits {
    clearance: @clearance,
    strides: band.marchers.map(marcher => @stride_for(marcher.section)),
  }
}

// A move to the next formation, or a hold if there's none.
pub data Cue { beats: Count, to: Formation? }

pub data Settings {
  title: Text = "Drill",
  tempo: Count = 120,
  hashes: Hashes = :high_school,
  limits: Limits = Limits {},
}

pub data Show { settings: Settings, band: Band, opening: Formation, cues: List<Cue> }

pub spec fn Show.can_seat_band(self) -> Bool {
  @opening.can_seat(@band.marchers.size) and @opening.squads.is_empty() and every cue in @cues {
    if cue.to is some(formation) { formation.can_seat(@band.marchers.size) }
  }
}
