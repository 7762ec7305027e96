// A proposal that was changed by hand, and hasn't been confirmed yet.
import ./mornings { Morning }
import ./people { PersonId }
import ./plans { Plan }

// The plan is private, so it can't be used without being checked against the day as it is now.
pub type Draft { plan: Plan, present: List<PersonId> }

pub fn Draft.new(plan: Plan, morning: Morning) -> Draft {
  Draft { plan, present: morning.present.map(person => person.id) }
}

// It no longer fits if it breaks a rule, or if different people are in.
pub fn Draft.plan_for(self, morning: Morning) -> Plan? {
  claim if result is some(plan) { plan == @plan and morning.allows(plan) }

  if self == Draft(@plan, morning) and morning.allows(@plan) { @plan } else { none }
}
