// What's promised for each command. `Session.run` is proved to keep to it, and none of this runs.
part of session

// What one command did to a session. A command that was refused has no `reply` here.
spec data Step { before: Session, after: Session, reply: Text? }

spec fn Step.carries_out(self, command: Command) -> Bool {
  match command {
    :design(profile) => @sets_design(profile)
    :reach(reach) => @adds_reach(reach)
    :layers(layers) => @sets_layers(layers)
    :gap(limit) => @sets_gap_limit(limit)
    :section(chainage, ground) => @adds_section(chainage, ground)
    :summary => @gives_summary()
    :order(percent) => @gives_order(percent)
    :end => @reply == "OK\n" and @changes_nothing()
  }
}

// DESIGN, LAYERS and GAP are each accepted once, and stay as they were sent.
spec fn Step.sets_design(self, profile: Profile) -> Bool {
  plan = @before.settings()
  @is_accepted() == (plan.design is none)
    and @if_accepted_drafts(Draft { ..plan, design: Design.uniform(profile) })
}

spec fn Step.sets_layers(self, layers: Layers) -> Bool {
  plan = @before.settings()
  @is_accepted() == (plan.layers is none) and @if_accepted_drafts(Draft { ..plan, layers })
}

spec fn Step.sets_gap_limit(self, gap_limit: GapLimit) -> Bool {
  plan = @before.settings()
  @is_accepted() == (plan.gap_limit is none) and @if_accepted_drafts(Draft { ..plan, gap_limit })
}

// A REACH is accepted until the first section, if it fits after the others, and goes at the end.
spec fn Step.adds_reach(self, reach: Reach) -> Bool {
  (plan, design) = (@before.settings(), @after.settings().design)
  @is_accepted()
      == (@before.stage is :planning(_)
        and not (plan.design is some(earlier) and not earlier.has_room_for(reach)))
    and @if_accepted_drafts(Draft { ..plan, design })
    and if @is_accepted() {
      design is some(longer)
        and not longer.is_uniform
        and longer.reaches == (plan.design?.reaches else []) + [reach]
    }
}

// A line that's accepted into the plan gets a plain OK, and doesn't begin the survey.
spec fn Step.if_accepted_drafts(self, plan: Draft) -> Bool {
  if @is_accepted() {
    @reply == "OK\n"
      and @before.stage is :planning(_)
      and @after.stage is :planning(draft)
      and draft == plan
  }
}

// A SECTION is accepted if the plan is complete and it's further along than the last. It's added
// once, as it was sent, and the reply is its own. The survey that's kept is the one with the
// section in it, so that the running totals carry on.
spec fn Step.adds_section(self, chainage: Chainage, ground: Profile) -> Bool {
  @after.settings() == @before.settings()
    and answer_section.calls.size <= 1
    and if @before.survey_or_new() is some(survey) and is_further_along(chainage, survey) {
      last answer_section(_, chainage, ground) returned lines
        and @reply == lines
        and if with_section(survey, chainage, ground) returns next {
          @after.stage is :surveying(kept) and identical(kept, next)
        }
    } else {
      not @is_accepted()
    }
}

spec fn is_further_along(chainage: Chainage, survey: Survey) -> Bool {
  if survey.last is some(previous) { previous.chainage < chainage }
}

// A SUMMARY is given whenever a section could be sent, and is that of the same survey.
spec fn Step.gives_summary(self) -> Bool {
  @changes_nothing()
    and if @before.survey_or_new() is some(survey) {
      @reply == survey.summary().lines(@before.refused)
    } else {
      not @is_accepted()
    }
}

// An ORDER is given whenever a SUMMARY is, and is that summary with orders at its percentage.
spec fn Step.gives_order(self, percent: Allowance) -> Bool {
  @changes_nothing()
    and if @before.survey_or_new() is some(survey) {
      summary = survey.summary()
      @reply == summary.lines(@before.refused, order.for_summary(summary, percent))
    } else {
      not @is_accepted()
    }
}

spec fn Step.is_accepted(self) -> Bool { @reply is not none }

spec fn Step.changes_nothing(self) -> Bool { identical(@after, @before) }

// What's known of the plan, at either stage.
spec fn Session.settings(self) -> Draft {
  match @stage {
    :planning(draft) => draft
    :surveying(survey) => {
      plan = survey.plan
      Draft { design: plan.design, layers: plan.layers, gap_limit: plan.gap_limit }
    }
  }
}

// The survey so far, or a new one before the first section. It's none until the plan is complete.
spec fn Session.survey_or_new(self) -> Survey? {
  match @stage {
    :planning(draft) => Survey(Plan {
      design: try draft.design,
      layers: try draft.layers,
      gap_limit: try draft.gap_limit,
    })
    :surveying(survey) => survey
  }
}

// These two are for claims, which can't call a function that edits its argument.
fn with_section(survey: Survey, chainage: Chainage, ground: Profile) -> Survey {
  var next = copy survey
  _ = answer_section(edit next, chainage, ground)
  next
}

fn with_next_part(survey: Survey) -> Survey {
  var next = copy survey
  _ = answer_next_part(edit next)
  next
}
