// The plan that's being worked on.
import ../rules/example { example_shop }

pub live shop = example_shop()
