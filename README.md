# demag
Runs a paleomagnetism lab's oven and magnetometer, to demagnetize rock specimens in steps. SPEC.md describes it.
