// The people in the band. Elsewhere, a marcher or a section is its position in these lists.

pub data Section { letters: Text, name: Text }

// A label is a section's letters and a number, such as T3.
pub data Marcher { label: Text, section: Size, name: Text? = none }

pub type Band { pub readonly sections: List<Section>, pub readonly marchers: List<Marcher> }

pub fn Band.new() -> Band { Band { sections: [], marchers: [] } }

pub fn Band.add_section(edit self, section: Section, size: Int) {
  for number in 1..=size {
    @marchers.push(Marcher { label: "{section.letters}{number}", section: @sections.size })
  }

  @sections.push(section)
}

pub fn Band.set_name(edit self, marcher: Size, name: Str) { @marchers[marcher].name = name }

pub fn Band.find_section(self, letters: Str) -> Size? {
  @sections.find_where(section => section.letters == letters)
}

pub fn Band.find_marcher(self, label: Str) -> Size? {
  @marchers.find_where(marcher => marcher.label == label)
}

// Such as "T3 (Ada Okafor)", or just "T3".
pub fn Marcher.title(self) -> Text {
  if @name is some(name) { "{@label} ({name})" } else { @label }
}
