import storage
import ../rules/wording { Units }

live saved_units = storage.slot("units", Units.aviation)

pub live units = @saved_units.value

pub fn choose_units(chosen: Units) { @saved_units.set(chosen) }
