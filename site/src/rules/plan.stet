// What the owner thinks of doing about her blackouts.
import json { Json }

pub const most_added = 20_000
pub const deepest_cut = 90

pub type AddedAmpHours = Int where 0 <= it <= most_added
pub type CutPercent = Int where 0 <= it <= deepest_cut
pub type GeneratorAmps = Int where 1 <= it <= 500

pub data Plan { added: AddedAmpHours = 0, cut: CutPercent = 0, generator: GeneratorAmps = 30 }

pub Plan is Json

pub fn Plan.adds_or_cuts(self) -> Bool { @added > 0 or @cut > 0 }
