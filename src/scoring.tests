// Sums a plan up in the few figures that say how good it is.
import ./plan { Plan }
import ./planner { make_plan }
import ./site { Decibels, Site }

// The command searches for this long, unless it's given --effort.
pub const default_rounds = 3000

// The rooms inspected, the relays dropped and the battery used.
pub type Score = (Int, Int, Int)

pub data Result { score: Score, margin_kept: Decibels }

pub fn score(site: Site, plan: Plan) -> Score {
  (
    site.rooms.size - plan.missed_rooms(site).size,
    plan.steps.count(step => step.order is some(:drop)),
    site.robot.battery - plan.steps[plan.steps.size - 1].battery_left,
  )
}

// Returns how well the planner does, or none if it finds no way out.
pub fn planned(site: Site, rounds: Int) -> Result? {
  plan = (make_plan(site, rounds) catch _ { return none }).plan
  weakest = plan.steps.map(step => step.chain.weakest).min() else panic("a plan has a first step")
  margin_kept = min(weakest - site.radio.weakest_signal, site.radio.margin)
  Result { score: score(site, plan), margin_kept }
}
