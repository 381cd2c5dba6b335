# A greenhouse pump rig, whose frames are left to plan.
minor 10ms
major 40ms

task flow    critical 2ms every 10ms
task pump    critical 4ms every 20ms
task vent    critical 3ms every 40ms
task log     optional 4ms every 20ms
task display optional 3ms
