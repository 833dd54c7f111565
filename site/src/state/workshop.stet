// The plan that's being worked on.
import ../rules/example { example_shop }
import ../rules/length { Units }

pub live shop = example_shop()
pub live units = Units.imperial
