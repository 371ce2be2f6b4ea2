// A plan says how the courtyard is rigged and cast.
import ./cast { Resident }
import ./courtyard { FlockSize }
import ./rigging { Rigging }
import ./roles { Role }

pub type Plan {
  pub readonly rig: Rigging,
  pub readonly roles: List<Role>,
  pub readonly pigeons: FlockSize,
}
  claim @roles.size == Resident.all.size
  claim every who: Resident { @roles[Int(who)].who == who }

pub fn Plan.usual() -> Plan {
  Plan { rig: rigging.usual, roles: Resident.all.map(who => Role.usual(who)), pigeons: 2 }
}

pub fn Plan.role(self, who: Resident) -> Role { @roles[Int(who)] }
