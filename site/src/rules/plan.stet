// What the owner thinks of doing about her blackouts.

pub type AddedAmpHours = Int where 0 <= it <= 20_000
pub type CutPercent = Int where 0 <= it <= 90
pub type GeneratorAmps = Int where 1 <= it <= 500

pub data Plan { added: AddedAmpHours = 0, cut: CutPercent = 0, generator: GeneratorAmps = 30 }
