// All that one connection has told the server. Nothing here waits or is shared.
import ./command { Command }
import ./design { Design }
import ./layers { Layers }
import ./profile { Chainage, GapLimit, Profile }
import ./refusal { Refusal }
import ./section { Plan }
import ./survey { Survey }

// The parts of a plan, which may arrive in any order.
data Draft { design: Design? = none, layers: Layers? = none, gap_limit: GapLimit? = none }

fn Draft.plan(self) -> Plan? {
  Plan { design: try @design, layers: try @layers, gap_limit: try @gap_limit }
}

fn set_once<T>(edit setting: T?, take value: T) {
  if setting is not none { fail Refusal.already_set }
  setting = value
}

// The survey begins as soon as the plan is complete.
type Stage = planning(Draft) | surveying(Survey)

pub type Session { stage: Stage }
  claim if @stage is :planning(draft) {
    draft.design is none or draft.layers is none or draft.gap_limit is none
  }

pub fn Session.new() -> Session { Session { stage: :planning(Draft {}) } }

// What's known of the plan, at either stage.
spec fn Session.settings(self) -> Draft {
  match @stage {
    :planning(draft) => draft
    :surveying(survey) => {
      plan = survey.plan
      Draft { design: plan.design, layers: plan.layers, gap_limit: plan.gap_limit }
    }
  }
}

// This is for claims, which can't call a function that edits its argument.
fn with_section(survey: Survey, chainage: Chainage, ground: Profile) -> Survey {
  var next = copy survey
  _ = answer_section(edit next, chainage, ground)
  next
}

// Carries out a command, and returns the reply.
pub fn Session.run(edit self, take command: Command) -> Text {
  claim if fails { identical(self, old self) }

  // Each part of the plan is accepted once, and stays as it was sent.
  spec before = (old self).settings()
  claim match old command {
    :design(profile) => fails == (before.design is not none)
      and (fails or @settings() == Draft { ..before, design: Design.uniform(profile) })
    :layers(layers) =>
      fails == (before.layers is not none) and (fails or @settings() == Draft { ..before, layers })
    :gap(gap_limit) => fails == (before.gap_limit is not none)
      and (fails or @settings() == Draft { ..before, gap_limit })
    :section(_, _) => @settings() == before
    :end => succeeds and identical(self, old self)
  }

  // A survey begins with no sections, and so with nothing in its totals.
  claim if old @stage is :planning(_) and @stage is :surveying(survey) { survey.last is none }

  // A section is accepted if the plan is complete and it's further along than the last. It's added
  // to the survey once, as it was sent, and the reply is its report.
  claim if old command is :section(chainage, ground) {
    succeeds
        == (old @stage is :surveying(survey)
          and not (survey.last is some(previous) and chainage <= previous.chainage))
      and answer_section.calls.size <= 1
      and if succeeds {
        last answer_section(_, chainage, ground) returned reply and result == reply
      }
  }

  // The survey that's kept is the one with the section in it, so that the running totals carry on.
  claim if succeeds
      and old command is :section(chainage, ground)
      and old @stage is :surveying(survey)
      and with_section(survey, chainage, ground) returns next {
    @stage is :surveying(kept) and identical(kept, next)
  }

  claim if succeeds and old command is not :section(_, _) { result == "OK\n" }

  match take command {
    :design(profile) => @edit_plan(draft => set_once(edit draft.design, Design.uniform(profile)))
    :layers(layers) => @edit_plan(draft => set_once(edit draft.layers, layers))
    :gap(limit) => @edit_plan(draft => set_once(edit draft.gap_limit, limit))
    :section(chainage, ground) => {
      :surveying(survey) = edit @stage else fail Refusal.no_plan
      return answer_section(edit survey, chainage, ground)
    }
    :end => {}
  }

  "OK\n"
}

fn answer_section(edit survey: Survey, chainage: Chainage, take ground: Profile) -> Text {
  var text = survey.add_section(chainage, ground).lines()
  while not survey.parts_left.is_empty() { text.add(survey.add_part().lines()) }
  text + survey.finish_stretch().lines()
}

fn Session.edit_plan(edit self, change: fn(edit Draft) fails Refusal) {
  :planning(draft) = edit @stage else fail Refusal.already_set
  change(edit draft)
  if draft.plan() is some(plan) { @stage = :surveying(Survey(plan)) }
}
