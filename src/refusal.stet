// Why a line was refused. The client gets "ERR", the case's name and its advice.
pub table Refusal  | advice: Str {
  unknown_command  | "the commands are DESIGN, REACH, LAYERS, GAP, SECTION, SUMMARY, ORDER and END"
  unfinished_line  | "the last line had no line ending, so it was not used"
  bad_arguments    | "the command has too many or too few words"
  bad_number       | "a number has at most three decimal places, and no unit or % sign"
  bad_point        | "a point is written offset,height"
  out_of_range     | "a number is outside its range"
  too_many_points  | "a profile has at most 20000 points, and so do all the reaches together"
  no_width         | "a profile needs points at two or more different offsets"
  offset_order     | "a profile's offsets must not decrease"
  bad_name         | "a name is a letter and then up to 31 letters, digits, _ or -"
  same_name        | "each layer and each reach needs its own name"
  too_many_layers  | "there are at most 32 layers"
  layer_order      | "the heights between layers must rise"
  reach_order      | "a reach must end after it begins, and not begin before the last one ends"
  too_many_reaches | "there are at most 200 reaches"
  no_plan          | "send DESIGN or REACH, LAYERS and GAP before SECTION, SUMMARY or ORDER"
  chainage_order   | "each section must be further along than the last"
  already_set      | "that is already set for this connection"
}

pub fn Refusal.reply(self) -> Text { "ERR {@name} {@advice}\n" }
