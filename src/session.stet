// All that one connection has told the server. Nothing here waits or is shared.
import ./command { Command }
import ./profile { Profile }
import ./refusal { Refusal }

pub type Session { design: Profile? = none }

pub fn Session.new() -> Session { Session {} }

// Carries out a command, and returns the reply.
pub fn Session.run(edit self, take command: Command) -> Text {
  claim if fails { identical(self, old self) }

  match take command {
    :design(design) => set_once(edit @design, design)
    :end => "OK\n"
  }
}

fn set_once<T>(edit setting: T?, take value: T) -> Text {
  if setting is not none { fail Refusal.already_set }
  setting = value
  "OK\n"
}
