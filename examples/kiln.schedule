# A kiln controller.
minor 10ms
major 40ms

task sense   critical 2ms every 10ms
task pid     critical 4ms every 20ms
task safety  critical 3ms every 40ms
task display optional 3ms
task log     optional 4ms

frame sense pid display
frame sense safety log
frame sense pid display
frame sense log
