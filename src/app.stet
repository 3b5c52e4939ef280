// The state of the interface, and what the user can do to it. Nothing here draws or reads keys.
import ./survey { Survey }

// The state is copied for every key, so what's large in it is Frozen.
pub data App { survey: Frozen<Survey>, selected: Size = 0 }

pub fn App.new(take survey: Survey) -> App { App { survey: Frozen.of(survey) } }
