// Each resident's temperament, and whom they love when the summer begins.
import ./cast { Resident }
import ./mistake { Mistake }

pub type Temperament = faithful | dreamer | sleuth | flirt | grandmother

pub type Role {
  pub readonly who: Resident,
  pub readonly temperament: Temperament,
  pub readonly sweetheart: Resident?,
}
  claim @sweetheart != @who
  claim if @temperament is :faithful { @sweetheart is not none }
  claim (@who is :nonna) == (@temperament is :grandmother)
  claim if @who is :nonna { @sweetheart is none }

table usual_part(who: Resident) -> (Temperament, Resident?) {
  :ada                               => (:faithful, :bruno)
  :bruno                             => (:faithful, :ada)
  :lupe                              => (:faithful, :milo)
  :milo                              => (:faithful, :lupe)
  :cleo or :fede or :gilda or :uncle => (:dreamer, none)
  :elio or :ines                     => (:sleuth, none)
  :dario                             => (:flirt, none)
  :nonna                             => (:grandmother, none)
}

pub fn Role.usual(who: Resident) -> Role {
  (temperament, sweetheart) = usual_part(who)
  Role { who, temperament, sweetheart }
}

pub fn Role.recast(who: Resident, temperament: Temperament, sweetheart: Resident?) -> Role {
  if who is :nonna { fail Mistake { reason: "Nonna can't be recast" } }
  if temperament is :grandmother { fail Mistake { reason: "only Nonna is a grandmother" } }
  if sweetheart == who {
    fail Mistake { reason: "{who.title} can't be their own sweetheart" }
  }

  if temperament is :faithful and sweetheart is none {
    fail Mistake { reason: "{who.title} needs a sweetheart to be faithful to" }
  }

  Role { who, temperament, sweetheart }
}

// Whom the resident is faithful to, if anyone.
pub fn Role.partner(self) -> Resident? {
  if @temperament is :faithful { @sweetheart } else { none }
}
