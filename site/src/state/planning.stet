// The plan that the owner is trying out, and what it would have done for the readings that are open.
import ../rules/plan { Plan }
import ../rules/replay { Replay }
import ../rules/verdicts { find_verdicts }
import ./cabin

pub var plan = Plan {}

live replay = Replay.of(cabin.report)
pub live verdicts = find_verdicts(@replay, @plan)

pub fn try_out(new_plan: Plan) { @plan = new_plan }
