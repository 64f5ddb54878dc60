import storage
import ../rules/setup { Setup }
import ../rules/wording { Units }

live saved_units = storage.slot("units", Units.aviation)
live saved_setup = storage.slot("setup", Setup {})

pub live units = @saved_units.value
pub live last_setup = @saved_setup.value

pub fn choose_units(chosen: Units) { @saved_units.set(chosen) }

pub fn remember(setup: Setup) { @saved_setup.set(setup) }
