// The building's heat load, and the equipment that removes it.
import ./chiller { Chillers }
import ./tower { Bank }
import ./units { Amount }

pub data Plant { load_kw: Amount, bank: Bank, chillers: Chillers }
