// Turns one connection's lines into replies. Nothing here waits or is shared.
//
// Give each line to `respond`, and then call `resume` for as long as `is_replying`.
import ./command { Command }
import ./design { Design, Reach }
import ./layers { Layers }
import ./order
import ./profile { Chainage, GapLimit, Profile }
import ./refusal { Refusal }
import ./section { Plan }
import ./survey { Survey }

// The parts of a plan, which may arrive in any order.
data Draft { design: Design? = none, layers: Layers? = none, gap_limit: GapLimit? = none }

fn Draft.plan(self) -> Plan? {
  Plan { design: try @design, layers: try @layers, gap_limit: try @gap_limit }
}

fn Draft.add_reach(edit self, take reach: Reach) {
  if edit @design is some(design) { design.add(reach) } else { @design = Design.of(reach) }
}

fn set_once<T>(edit setting: T?, take value: T) {
  if setting is not none { fail Refusal.already_set }
  setting = value
}

// The plan is a draft until the first section, since more reaches may come.
type Stage = planning(Draft) | surveying(Survey)

pub type Session {
  stage: Stage,
  refused: Int,  // how many lines of the plan and sections have been refused
}
  claim if @stage is :surveying(survey) { survey.last is not none }

pub fn Session.new() -> Session {
  claim result.refused == 0

  Session { stage: :planning(Draft {}), refused: 0 }
}

// `is_last` means that the connection is to be closed after it.
pub data Reply { text: Text, is_last: Bool }

// If a section's stretch has several parts, the reply only goes as far as the first of them, and
// `resume` gives the rest.
pub fn Session.respond(edit self, line: Str) -> Reply {
  // Only a line that parses and is accepted changes the plan or the survey.
  claim identical(@stage, old @stage) or (last Session.run returned reply and result.text == reply)

  // Any other line gets an ERR, and is counted exactly when it was for the plan or a section.
  claim if last Session.run returned reply {
    result.text == reply and @refused == old @refused
  } else {
    result.text.starts_with("ERR ")
      and @refused == old @refused + if command.is_survey_input(line) { 1 } else { 0 }
  }

  // The command that's run is the one on the line, and it's run once.
  claim before Session.run(_, request) { last command.parse(line) returned request }
  claim Session.run.calls.size <= 1

  {
    request = command.parse(line)
    is_last = request is :end
    Reply { text: @run(request), is_last }
  } catch refusal {
    if command.is_survey_input(line) { @refused += 1 }

    // A client that sends an unknown command may be speaking some other protocol.
    Reply { text: refusal.reply(), is_last: refusal is :unknown_command }
  }
}

// What's known of the plan, at either stage.
spec fn Session.settings(self) -> Draft {
  match @stage {
    :planning(draft) => draft
    :surveying(survey) => {
      plan = survey.plan
      Draft { design: plan.design, layers: plan.layers, gap_limit: plan.gap_limit }
    }
  }
}

// The survey that the next section goes into. It has no sections if this will be the first.
fn Session.survey(self) -> Survey? {
  claim match @stage {
    :planning(draft) => if result is some(fresh) {
      fresh.last is none
        and draft.design == fresh.plan.design
        and draft.layers == fresh.plan.layers
        and draft.gap_limit == fresh.plan.gap_limit
    } else {
      draft.design is none or draft.layers is none or draft.gap_limit is none
    }
    :surveying(survey) => identical(result, survey)
  }

  match @stage {
    :planning(draft) => Survey(try draft.plan())
    :surveying(survey) => survey
  }
}

// These two are for claims, which can't call a function that edits its argument.
fn with_section(survey: Survey, chainage: Chainage, ground: Profile) -> Survey {
  var next = copy survey
  _ = answer_section(edit next, chainage, ground)
  next
}

fn with_next_part(survey: Survey) -> Survey {
  var next = copy survey
  _ = answer_next_part(edit next)
  next
}

// Carries out a command, and returns the reply.
fn Session.run(edit self, take command: Command) -> Text {
  require not @is_replying()
  claim if fails { identical(self, old self) }
  claim @refused == old @refused

  // Each part of the plan is accepted once, and stays as it was sent.
  spec before = (old self).settings()
  claim match old command {
    :design(profile) => fails == (before.design is not none)
      and (fails or @settings() == Draft { ..before, design: Design.uniform(profile) })
    :layers(layers) =>
      fails == (before.layers is not none) and (fails or @settings() == Draft { ..before, layers })
    :gap(gap_limit) => fails == (before.gap_limit is not none)
      and (fails or @settings() == Draft { ..before, gap_limit })
    :reach(_) => true
    :section(_, _) => @settings() == before
    :summary | :order(_) => identical(self, old self)
    :end => succeeds and identical(self, old self)
  }

  // A reach is accepted until the first section, if it fits after the others, and goes at the end.
  claim if old command is :reach(reach) {
    succeeds
        == (old @stage is :planning(_)
          and not (before.design is some(design) and not design.has_room_for(reach)))
      and if succeeds {
        @settings() == Draft { ..before, design: @settings().design }
          and @settings().design is some(design)
          and not design.is_uniform
          and design.reaches == (before.design?.reaches else []) + [reach]
      }
  }

  // Only a section begins the survey.
  claim if old command is not :section(_, _) {
    if old @stage is :planning(_) { @stage is :planning(_) } else { identical(self, old self) }
  }

  // A section is accepted if the plan is complete and it's further along than the last. It's added
  // to the survey once, as it was sent, and the reply is its report.
  claim if old command is :section(chainage, ground) {
    succeeds
        == ((old self).survey() is some(survey)
          and not (survey.last is some(previous) and chainage <= previous.chainage))
      and answer_section.calls.size <= 1
      and if succeeds {
        last answer_section(_, chainage, ground) returned reply and result == reply
      }
  }

  // The survey that's kept is the one with the section in it, so that the running totals carry on.
  claim if succeeds
      and old command is :section(chainage, ground)
      and (old self).survey() is some(survey)
      and with_section(survey, chainage, ground) returns next {
    @stage is :surveying(kept) and identical(kept, next)
  }

  // A summary is given whenever a section could be sent, and is that of the same survey.
  claim if old command is :summary {
    if @survey() is some(survey) {
      succeeds and result == survey.summary().lines(@refused)
    } else {
      fails
    }
  }

  // So is an order, which is that summary with its orders at the percentage that was sent.
  claim if old command is :order(percent) {
    if @survey() is some(survey) {
      summary = survey.summary()
      succeeds and result == summary.lines(@refused, order.for_summary(summary, percent))
    } else {
      fails
    }
  }

  claim if succeeds and old command is not :section(_, _) | :summary | :order(_) {
    result == "OK\n"
  }

  match take command {
    :design(profile) => @edit_plan(draft => set_once(edit draft.design, Design.uniform(profile)))
    :reach(reach) => @edit_plan(draft => draft.add_reach(reach))
    :layers(layers) => @edit_plan(draft => set_once(edit draft.layers, layers))
    :gap(limit) => @edit_plan(draft => set_once(edit draft.gap_limit, limit))
    :section(chainage, ground) => {
      if edit @stage is :surveying(survey) { return answer_section(edit survey, chainage, ground) }
      var survey = @survey() else fail Refusal.no_plan
      reply = answer_section(edit survey, chainage, ground)
      @stage = :surveying(survey)
      return reply
    }
    :summary => return (@survey() else fail Refusal.no_plan).summary().lines(@refused)
    :order(percent) => {
      summary = (@survey() else fail Refusal.no_plan).summary()
      return summary.lines(@refused, order.for_summary(summary, percent))
    }
    :end => {}
  }

  "OK\n"
}

pub fn Session.is_replying(self) -> Bool {
  @stage is :surveying(survey) and survey.stretch is not none
}

// Returns the next piece of a section's reply.
pub fn Session.resume(edit self) -> Text {
  require @is_replying()
  claim @refused == old @refused

  // The survey that's kept is one part further on, and the piece is that part's.
  claim if old @stage is :surveying(survey) and with_next_part(survey) returns next {
    @stage is :surveying(kept) and identical(kept, next)
  }

  claim last answer_next_part returned piece and result == piece

  :surveying(survey) = edit @stage else panic("only a survey has parts left")
  answer_next_part(edit survey)
}

fn answer_section(edit survey: Survey, chainage: Chainage, take ground: Profile) -> Text {
  require survey.stretch is none
  claim Survey.add_section.calls.size <= 1 and answer_next_part.calls.size <= 1
  claim if succeeds {
    last Survey.add_section(_, chainage, ground) returned report
      and last answer_next_part returned piece
      and result == report.lines() + piece
  }

  survey.add_section(chainage, ground).lines() + answer_next_part(edit survey)
}

fn answer_next_part(edit survey: Survey) -> Text {
  require survey.stretch is not none

  // Each part's patches are reported, and the totals come only when no part is left out of them.
  claim Survey.add_part.calls.size == if (old survey).parts_left().is_empty() { 0 } else { 1 }
  claim Survey.finish_stretch.calls.size == if survey.stretch is none { 1 } else { 0 }
  claim (survey.stretch is none) == ((old survey).parts_left().size <= 1)
  claim if last Survey.add_part returned patches { result.starts_with(patches.lines()) }
  claim if last Survey.finish_stretch returned totals { result.ends_with(totals.lines()) }

  patches = if survey.has_parts_left() { survey.add_part().lines() } else { "" }
  if survey.has_parts_left() { patches } else { patches + survey.finish_stretch().lines() }
}

fn Session.edit_plan(edit self, change: fn(edit Draft) fails Refusal) {
  :planning(draft) = edit @stage else fail Refusal.already_set
  change(edit draft)
}
