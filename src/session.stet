// All that one connection has told the server. Nothing here waits or is shared.
import ./command { Command }
import ./layers { Layers }
import ./profile { GapLimit, Profile }
import ./refusal { Refusal }

pub type Session { design: Profile? = none, layers: Layers? = none, gap_limit: GapLimit? = none }

pub fn Session.new() -> Session { Session {} }

// Carries out a command, and returns the reply.
pub fn Session.run(edit self, take command: Command) -> Text {
  claim if fails { identical(self, old self) }

  match take command {
    :design(design) => set_once(edit @design, design)
    :layers(layers) => set_once(edit @layers, layers)
    :gap(limit) => set_once(edit @gap_limit, limit)
    :end => "OK\n"
  }
}

fn set_once<T>(edit setting: T?, take value: T) -> Text {
  if setting is not none { fail Refusal.already_set }
  setting = value
  "OK\n"
}
