// Each resident's temperament, and whom they love when the summer begins.
import ./cast { Resident }

pub type Temperament = faithful | dreamer | sleuth | flirt | grandmother

pub type Role {
  pub readonly who: Resident,
  pub readonly temperament: Temperament,
  pub readonly sweetheart: Resident?,
}
  claim @sweetheart != @who
  claim if @temperament is :faithful { @sweetheart is not none }
  claim (@who is :nonna) == (@temperament is :grandmother)
  claim if @who is :nonna { @sweetheart is none }

table usual_part(who: Resident) -> (Temperament, Resident?) {
  :ada                               => (:faithful, :bruno)
  :bruno                             => (:faithful, :ada)
  :lupe                              => (:faithful, :milo)
  :milo                              => (:faithful, :lupe)
  :cleo or :fede or :gilda or :uncle => (:dreamer, none)
  :elio or :ines                     => (:sleuth, none)
  :dario                             => (:flirt, none)
  :nonna                             => (:grandmother, none)
}

pub fn Role.usual(who: Resident) -> Role {
  (temperament, sweetheart) = usual_part(who)
  Role { who, temperament, sweetheart }
}

// Whom the resident is faithful to, if anyone.
pub fn Role.partner(self) -> Resident? {
  if @temperament is :faithful { @sweetheart } else { none }
}
