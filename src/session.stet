// Turns one connection's lines into replies. Nothing here waits or is shared.
//
// Give each line to `respond`, and then call `resume` for as long as `is_replying`.
part proofs/session

import ./command { Command }
import ./design { Design, Reach }
import ./layers { Layers }
import ./order { Allowance }
import ./profile { Chainage, GapLimit, Profile }
import ./refusal { Refusal }
import ./report { Summary }
import ./section { Plan }
import ./survey { Survey }

// The parts of a plan, which may arrive in any order.
data Draft { design: Design? = none, layers: Layers? = none, gap_limit: GapLimit? = none }

fn Draft.plan(self) -> Plan? {
  Plan { design: try @design, layers: try @layers, gap_limit: try @gap_limit }
}

// A survey with no sections yet, which needs the whole plan.
fn Draft.new_survey(self) -> Survey {
  claim fails == (@design is none or @layers is none or @gap_limit is none)
  claim if succeeds {
    result.last is none
      and @design == result.plan.design
      and @layers == result.plan.layers
      and @gap_limit == result.plan.gap_limit
  }

  Survey(@plan() else fail Refusal.no_plan)
}

// The plan is a draft until the first section, since more reaches may come.
type Stage = planning(Draft) | surveying(Survey)

pub type Session {
  stage: Stage,
  refused: Int,  // how many lines of the plan and sections have been refused
}
  claim if @stage is :surveying(survey) { survey.last is not none }

pub fn Session.new() -> Session {
  claim result.refused == 0

  Session { stage: :planning(Draft {}), refused: 0 }
}

// `is_last` means that the connection is to be closed after it.
pub data Reply { text: Text, is_last: Bool }

// If a section's stretch has several parts, the reply only goes as far as the first of them, and
// `resume` gives the rest.
pub fn Session.respond(edit self, line: Str) -> Reply {
  // Only a line that parses and is accepted changes the plan or the survey.
  claim identical(@stage, old @stage) or (last Session.run returned reply and result.text == reply)

  // Any other line gets an ERR, and is counted exactly when it was for the plan or a section.
  claim if last Session.run returned reply {
    result.text == reply and @refused == old @refused
  } else {
    result.text.starts_with("ERR ")
      and @refused == old @refused + if command.is_survey_input(line) { 1 } else { 0 }
  }

  // The command that's run is the one on the line, and it's run once.
  claim before Session.run(_, request) { last command.parse(line) returned request }
  claim Session.run.calls.size <= 1

  {
    request = command.parse(line)
    is_last = request is :end
    Reply { text: @run(request), is_last }
  } catch refusal {
    if command.is_survey_input(line) { @refused += 1 }

    // A client that sends an unknown command may be speaking some other protocol.
    Reply { text: refusal.reply(), is_last: refusal is :unknown_command }
  }
}

pub fn Session.is_replying(self) -> Bool {
  @stage is :surveying(survey) and survey.stretch is not none
}

// Returns more of a section's reply, which is the lines for its stretch's next part.
pub fn Session.resume(edit self) -> Text {
  require @is_replying()
  claim @refused == old @refused

  // The survey that's kept is one part further on, and the lines are that part's.
  claim if old @stage is :surveying(survey) and with_next_part(survey) returns next {
    @stage is :surveying(kept) and identical(kept, next)
  }

  claim last answer_next_part returned lines and result == lines

  answer_next_part(edit @stage.survey())
}

// Carries out a command, and returns the reply.
fn Session.run(edit self, take command: Command) -> Text {
  require not @is_replying()
  claim if fails { identical(self, old self) }
  claim @refused == old @refused

  // What's promised for each command is in proofs/session.stet.
  claim {
    reply: Text? = if succeeds { result } else { none }
    Step { before: old self, after: self, reply }.carries_out(old command)
  }

  match take command {
    :design(profile) => @edit_plan(draft => set_once(edit draft.design, Design.uniform(profile)))
    :reach(reach) => @edit_plan(draft => draft.add_reach(reach))
    :layers(layers) => @edit_plan(draft => set_once(edit draft.layers, layers))
    :gap(limit) => @edit_plan(draft => set_once(edit draft.gap_limit, limit))
    :section(chainage, ground) => @add_section(chainage, ground)
    :summary => @summary().lines(@refused)
    :order(percent) => @order(percent)
    :end => "OK\n"
  }
}

fn Session.edit_plan(edit self, change: fn(edit Draft) fails Refusal) -> Text {
  :planning(draft) = edit @stage else fail Refusal.already_set
  change(edit draft)
  "OK\n"
}

fn set_once<T>(edit setting: T?, take value: T) {
  if setting is not none { fail Refusal.already_set }
  setting = value
}

fn Draft.add_reach(edit self, take reach: Reach) {
  if edit @design is some(design) { design.add(reach) } else { @design = Design.of(reach) }
}

// A first section can't be out of order, so a survey that's begun here never stays empty.
fn Session.add_section(edit self, chainage: Chainage, take ground: Profile) -> Text {
  @stage.begin_survey()
  answer_section(edit @stage.survey(), chainage, ground)
}

// Does nothing if the survey has already begun.
fn Stage.begin_survey(edit self) {
  if self is :planning(draft) { self = :surveying(draft.new_survey()) }
}

fn Stage.survey(self) -> edit Survey {
  :surveying(survey) = edit self else panic("the survey has begun")
  survey
}

fn answer_section(edit survey: Survey, chainage: Chainage, take ground: Profile) -> Text {
  require survey.stretch is none
  claim Survey.add_section.calls.size <= 1 and answer_next_part.calls.size <= 1
  claim if succeeds {
    last Survey.add_section(_, chainage, ground) returned figures
      and last answer_next_part returned more
      and result == figures.lines() + more
  }

  survey.add_section(chainage, ground).lines() + answer_next_part(edit survey)
}

fn answer_next_part(edit survey: Survey) -> Text {
  require survey.stretch is not none

  // Each part's patches are reported, and the totals come only when no part is left out of them.
  claim Survey.add_part.calls.size == if (old survey).parts_left().is_empty() { 0 } else { 1 }
  claim Survey.finish_stretch.calls.size == if survey.stretch is none { 1 } else { 0 }
  claim (survey.stretch is none) == ((old survey).parts_left().size <= 1)
  claim if last Survey.add_part returned patches { result.starts_with(patches.lines()) }
  claim if last Survey.finish_stretch returned totals { result.ends_with(totals.lines()) }

  patches = if survey.has_parts_left() { survey.add_part().lines() } else { "" }
  if survey.has_parts_left() { patches } else { patches + survey.finish_stretch().lines() }
}

fn Session.summary(self) -> Summary {
  match @stage {
    :planning(draft) => draft.new_survey().summary()
    :surveying(survey) => survey.summary()
  }
}

fn Session.order(self, percent: Allowance) -> Text {
  summary = @summary()
  summary.lines(@refused, order.for_summary(summary, percent))
}
