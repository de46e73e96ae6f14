import ./furniture { Crate, Width }
import ./produce { Produce }
import ./section { Section }

// A section in a shallow crate with no false bottom.
pub fn crate_of(produce: Produce, row: Int = 0, width: Width = :standard) -> Section {
  Section(0, row, produce, Crate { width, depth: :shallow })
}

pub fn misted(section: Section) -> Section { Section { ..section, wants_mist: true } }

// Gives the sections the ids 1, 2, 3 and so on.
pub fn numbered(sections: [Section]) -> List<Section> {
  List.filled_by(sections.size, i => Section { ..sections[i], id: i + 1 })
}
