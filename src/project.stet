// Everything that's known about one house.
import json { Json }
import ./house { House }
import ./survey { Survey }

pub data Project { sketch: House, survey: Survey }

pub Project is Json { is_saved = true }

// The owner is asked for the real number of breakers when she places the panel.
pub fn Project.new() -> Project { Project { sketch: House.new(), survey: Survey.new(1) } }
