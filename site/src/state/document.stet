// The experiment that's open.
import ../rules/examples { Example }
import ../rules/run { Run }

pub var plan = Example.color_wheel.plan()

pub live run = Run(@plan) catch _ { panic("a plan is checked before it's kept") }
