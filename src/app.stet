// The state of the interface, and what the user can do to it. Nothing here draws or reads keys.
import ./catalog { Target }

// The state is copied for every key, so what's large in it is Frozen.
pub data App { targets: Frozen<List<Target>>, selected: Size = 0 }

pub fn App.new(take targets: List<Target>) -> App { App { targets: Frozen.of(targets) } }
