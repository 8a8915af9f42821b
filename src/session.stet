// All that one connection has told the server. Nothing here waits or is shared.
import ./command { Command }
import ./layers { Layers }
import ./profile { GapLimit, Profile }
import ./refusal { Refusal }
import ./section { Plan }
import ./survey { Survey }

// The parts of a plan, which may arrive in any order.
data Draft { design: Profile? = none, layers: Layers? = none, gap_limit: GapLimit? = none }

fn Draft.plan(self) -> Plan? {
  Plan { design: try @design, layers: try @layers, gap_limit: try @gap_limit }
}

fn set_once<T>(edit setting: T?, take value: T) {
  if setting is not none { fail Refusal.already_set }
  setting = value
}

// The survey begins as soon as the plan is complete.
type Stage = planning(Draft) | surveying(Survey)

pub type Session { stage: Stage }

pub fn Session.new() -> Session { Session { stage: :planning(Draft {}) } }

// Carries out a command, and returns the reply.
pub fn Session.run(edit self, take command: Command) -> Text {
  claim if fails { identical(self, old self) }

  match take command {
    :design(design) => @edit_plan(draft => set_once(edit draft.design, design))
    :layers(layers) => @edit_plan(draft => set_once(edit draft.layers, layers))
    :gap(limit) => @edit_plan(draft => set_once(edit draft.gap_limit, limit))
    :section(chainage, ground) => {
      :surveying(survey) = edit @stage else fail Refusal.no_plan
      return survey.add_section(chainage, ground).reply()
    }
    :end => {}
  }

  "OK\n"
}

fn Session.edit_plan(edit self, change: fn(edit Draft) fails Refusal) {
  :planning(draft) = edit @stage else fail Refusal.already_set
  change(edit draft)
  if draft.plan() is some(plan) { @stage = :surveying(Survey(plan)) }
}
