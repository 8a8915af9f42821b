// A run of sections along the shore, all compared with one plan.
import ./profile { Chainage, Profile }
import ./refusal { Refusal }
import ./report { Report }
import ./section { Plan, Section }

pub type Survey { plan: Plan, last_chainage: Chainage? = none }

pub fn Survey.new(take plan: Plan) -> Survey { Survey { plan } }

pub fn Survey.add_section(edit self, chainage: Chainage, take ground: Profile) -> Report {
  // A section is refused exactly when it isn't further along than the last, and changes nothing.
  claim fails == (old @last_chainage is some(last) and chainage <= last)
  claim if fails { identical(self, old self) }

  if @last_chainage is some(last) and chainage <= last { fail Refusal.chainage_order }
  section = Section(@plan, ground)
  @last_chainage = chainage
  Report { names: @plan.layers.all.map(layer => layer.name), areas: section.areas }
}
