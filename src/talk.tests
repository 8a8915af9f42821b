import ./model

test "random surveys agree with the model, and their volumes add up" (seed: u64) {
  var session = Session.new()
  model.check_random_survey(seed, model.small_site, line => respond(edit session, line).text)
}

test "so do random surveys on sites of every size" (seed: u64, site_seed: u64) {
  var session = Session.new()
  site = model.random_site(site_seed)
  model.check_random_survey(seed, site, line => respond(edit session, line).text)
}

test "so do random surveys with many holes and crossings in a section" (seed: u64) {
  var session = Session.new()
  site = model.Site { ..model.small_site, max_points: 60 }
  model.check_random_survey(seed, site, line => respond(edit session, line).text)
}

test "so do random surveys whose design changes along the shore" (seed: u64) {
  var session = Session.new()
  site = model.Site { ..model.small_site, max_reaches: each(4, 12) }
  model.check_random_survey(seed, site, line => respond(edit session, line).text)
}

test "so do those on sites of every size" (seed: u64, site_seed: u64) {
  var session = Session.new()
  site = model.Site { ..model.random_site(site_seed), max_reaches: 8 }
  model.check_random_survey(seed, site, line => respond(edit session, line).text)
}
