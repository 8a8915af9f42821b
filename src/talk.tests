import ./model

test "random surveys agree with the model, and their volumes add up" (seed: u64) {
  var session = Session.new()
  model.check_random_survey(seed, line => respond(edit session, line).text)
}
